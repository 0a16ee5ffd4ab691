import json
import ./mistakes { Mistake }
import ./samples { read_with }

test "varieties need names that differ by more than case and spaces" {
  expect read_with(`"Dessu"`, `" geisha"`) fails Mistake.repeated_variety(" geisha")
  expect read_with(`"Dessu"`, `" "`) fails json.Error { path: "varieties[2]", .. }
  expect read_with(`"74110", "Geisha", "Dessu"`, "") fails Mistake.no_varieties
}

test "names that would look alike on the sheet are one variety" {
  twin = each(
    "Wush  Wush",
    "WushWush",
    `Wush\nWush`,
    `Wush\u00a0Wush`,
    `Wush Wush\u200b`,
    `Wush Wush\u0001`,
  )
  expect read_with(`"Geisha", "Dessu"`, "\"Wush Wush\", \"{twin}\"") fails Mistake.repeated_variety(
    _
  )
}

test "a name has to show, and any difference that shows is enough" {
  expect read_with(`"Dessu"`, `"\u200b"`) fails json.Error { path: "varieties[2]", .. }
  expect read_with(`"Dessu"`, `"Geísha", "7411", "741.10", "ጌሻ", "ጌሸ"`).varieties.size == 7
}
