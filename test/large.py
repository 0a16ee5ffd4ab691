#!/usr/bin/env python3
# Runs the built program on a field a kilometer across, in four scenarios. Each checks the spec's
# rules on the SVG itself, as read by an independent XML parser.
import collections
import json
import math
import os
import random
import re
import subprocess
import xml.etree.ElementTree as xml

SVG = "{http://www.w3.org/2000/svg}"


def scattered(count):
    return [{"east": random.uniform(-500, 500), "north": random.uniform(-500, 500)} for _ in range(count)]


def run(trial, **changes):
    with open("trial.json", "w") as file:
        json.dump({**trial, **changes}, file)
    return subprocess.run([os.environ["PROGRAM"], "trial.json"], capture_output=True, text=True)


def refusal_of(trial, exit_code, **changes):
    answer = run(trial, **changes)
    assert answer.returncode == exit_code and answer.stdout == "", answer.stderr
    return answer.stderr


def blocks_offered(trial):
    return int(re.search(r"could fit (\d+) blocks", refusal_of(trial, 1))[1])


def sheet_of(trial, **changes):
    answer = run(trial, **changes)
    assert answer.returncode == 0, answer.stderr
    return xml.fromstring(answer.stdout)


def numbers(element, *names):
    return [float(element.get(name)) for name in names]


def plots_on(field):
    return [numbers(shape, "x", "y", "width", "height") for shape in field if shape.get("class").startswith("plot")]


def pairs_in(rows):
    """Counts the plots of each block and variety."""
    return collections.Counter((row[1], row[2]) for row in rows)


def rows_of(table):
    cells = [text.text for text in table.findall(SVG + "text") if "bold" not in text.get("class")]
    return [cells[at : at + 7] for at in range(0, len(cells), 7)]


def distance_outside(spot):
    """From the nearest side of the field, which is a regular polygon."""
    half_side = math.tau / 400
    turn = math.atan2(spot["north"], spot["east"]) % (2 * half_side) - half_side
    radius = math.hypot(spot["east"], spot["north"])
    beyond = radius * math.cos(turn) - 500 * math.cos(half_side)
    aside = radius * abs(math.sin(turn)) - 500 * math.sin(half_side)
    return math.hypot(max(0, beyond), max(0, aside))


def round_field():
    """Its spots are scattered over a square, whose corners are 207 m outside the fence."""
    return {
        "title": "ጅማ <R&D>",
        "field": [
            {"east": 500 * math.cos(i * math.tau / 200), "north": 500 * math.sin(i * math.tau / 200)}
            for i in range(200)
        ],
        "spot_heights": [
            {**spot, "height": 1500 + spot["north"] / 10 + 9 * math.sin(spot["east"] / 90)}
            for spot in scattered(1000)
        ],
        "shade_trees": [{**tree, "radius": 2} for tree in scattered(500)],
        "spacing": {"in_row": 2, "between_rows": 2},
        "varieties": [f"V{i}" for i in range(100)],
        "blocks": 1000,
        "seed": 1,
    }


def is_near(spot):
    return round(distance_outside(spot), 2) <= 100


def without_distant_spots(trial):
    return {**trial, "spot_heights": [spot for spot in trial["spot_heights"] if is_near(spot)]}


def check_faulty_surveys(trial):
    """The first distant spot is named, and so is each corner if just the middle is surveyed."""
    first = [is_near(spot) for spot in trial["spot_heights"]].index(False) + 1
    distant = refusal_of(trial, 2)
    assert f"item {first} of spot_heights is more than 100 m outside" in distant, distant

    middle = [spot for spot in trial["spot_heights"] if math.hypot(spot["east"], spot["north"]) < 150]
    uncovered = refusal_of(trial, 2, spot_heights=middle)
    corners = ", ".join(f"C{i + 1}" for i in range(200))
    assert uncovered.endswith(f"add a height at {corners}\n"), uncovered


def check_full_field(trial, blocks):
    """Plants all the blocks on offer, and returns the rows of the table."""
    assert blocks >= 60, blocks  # The bare circle's area is that of 70.
    sheet = sheet_of(trial, blocks=blocks)
    assert sheet.find(SVG + "title").text == trial["title"]
    _, field, _, table = sheet.findall(SVG + "svg")

    rows = rows_of(table)
    assert pairs_in(rows) == {(f"B{block + 1}", name): 1 for block in range(blocks) for name in trial["varieties"]}

    tags = []
    for row in rows:
        runs = [[int(end) for end in part.split("–")] for part in row[6].split(", ")]
        plot_tags = [tag for ends in runs for tag in range(ends[0], ends[-1] + 1)]
        assert len(plot_tags) == 10, row
        tags += plot_tags
    assert sorted(tags) == list(range(1, len(rows) * 10 + 1))

    shade = [numbers(shape, "cx", "cy", "r") for shape in field if shape.get("class") == "shade"]
    plots = plots_on(field)
    assert len(shade) == 500 and len(plots) == len(rows)
    for x, y, width, height in plots:
        for tree_x, tree_y, radius in shade:
            gap = math.hypot(max(0, x - tree_x, tree_x - x - width), max(0, y - tree_y, tree_y - y - height))
            assert gap >= radius - 0.02  # The file rounds to 0.01 mm.

    return rows


def check_requests(trial, blocks, rows):
    """Asks for every plot of the plan that has these rows, and for 100 that it lacks, in no order."""
    chooser = random.Random(2)
    asked = [(plot, chooser.choice(trial["varieties"])) for plot in range(1, len(rows) + 101)]
    chooser.shuffle(asked)
    met, holders, warnings = {}, {}, []
    for plot, name in asked:
        start = f"coffee-trial: couldn't put {name} in P{plot}:"
        if plot > len(rows):
            warnings.append(f"{start} the plan has {len(rows):,} plots")
        elif (holder := holders.setdefault((rows[plot - 1][1], name), plot)) != plot:
            warnings.append(f"{start} it's already fixed in P{holder}, which is in the same block")
        else:
            met[plot] = name

    answer = run(trial, blocks=blocks, fixed_plots=[{"plot": plot, "variety": name.lower()} for plot, name in asked])
    assert answer.returncode == 0 and answer.stderr.splitlines() == warnings
    heading, _, _, table = xml.fromstring(answer.stdout).findall(SVG + "svg")
    fixed_rows = rows_of(table)
    assert all(fixed_rows[plot - 1][2] == name for plot, name in met.items())
    assert pairs_in(fixed_rows) == pairs_in(rows)
    assert [row[:2] + row[3:] for row in fixed_rows] == [row[:2] + row[3:] for row in rows]
    listed = " ".join([text.text for text in heading if text.get("class") == "note"][2:])
    assert listed == "Fixed by hand: " + ", ".join(f"{met[plot]} in P{plot}" for plot in sorted(met)) + "."


def check_obstacles(trial, open_blocks):
    """Adds alleys, 10 winding drains and 200 rocks to a field that held `open_blocks` without them."""
    drains = [
        [{"east": east + 15 * math.sin(north / 40), "north": north} for north in range(-520, 521, 20)]
        for east in range(-450, 451, 100)
    ]
    rocks = [
        [{"east": 0.7 * at["east"] + east, "north": 0.7 * at["north"] + north} for east, north in [(0, 0), (3, 1), (1, 4)]]
        for at in scattered(200)
    ]
    obstacles = [{"name": "Drain", "line": line, "width": 1.25} for line in drains]
    obstacles += [{"name": "ድንጋይ <&>", "area": corners} for corners in rocks]
    rough = {**trial, "alley": 1.5, "obstacles": obstacles}
    blocks = blocks_offered(rough)
    assert 45 <= blocks < open_blocks, blocks

    field = sheet_of(rough, blocks=blocks).findall(SVG + "svg")[1]
    names = [shape.text for shape in field if "obstacle-name" in shape.get("class")]
    assert names == [obstacle["name"] for obstacle in obstacles]

    plots = plots_on(field)
    outlines = [shape.get("points") for shape in field if shape.get("class") in ("obstacle-line", "obstacle-area")]
    assert len(outlines) == 210 and len(plots) == blocks * 100
    for point in " ".join(outlines).split():
        point_x, point_y = map(float, point.split(","))
        assert not any(0.02 < point_x - x < width - 0.02 and 0.02 < point_y - y < height - 0.02 for x, y, width, height in plots)


def main():
    random.seed(1)
    surveyed_too_far = round_field()
    check_faulty_surveys(surveyed_too_far)

    trial = without_distant_spots(surveyed_too_far)
    blocks = blocks_offered(trial)
    rows = check_full_field(trial, blocks)
    check_requests(trial, blocks, rows)
    check_obstacles(trial, blocks)


main()
