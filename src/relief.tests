import ./samples { terrace }
import ./trial

test "heights are written on open ground, and not on the plots" {
  more_spots = `"spot_heights": [{"east": 7, "north": 4, "height": 1751.01}, `
    + `{"east": 7, "north": 12, "height": 1753.01},`
  made = plan.make(
    trial.read(
      terrace.replace(`"spot_heights": [`, more_spots).replace(`"blocks": 2`, `"blocks": 1`)
    )
  )
  var canvas = Canvas {}
  draw(edit canvas, made, View.for_plan(made), [])
  drawn = canvas.shapes.text()
  expect drawn.contains(">1752.5<") and drawn.contains("class='contour'")
  expect drawn.contains(">1751.01<") == (made.plots[0].site.height > 175200)
  expect drawn.contains(">1753.01<") == (made.plots[0].site.height < 175200)
}
