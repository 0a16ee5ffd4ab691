{
  "title": "Jimma hillside variety trial",
  "field": [
    {"east": 0, "north": 4},
    {"east": 84, "north": -6},
    {"east": 92, "north": 24},
    {"east": 86, "north": 54},
    {"east": 44, "north": 68},
    {"east": 8, "north": 58},
    {"east": -3, "north": 30}
  ],
  "spot_heights": [
    {"east": 0, "north": 4, "height": 1742.1},
    {"east": 40, "north": 0, "height": 1745.9},
    {"east": 84, "north": -6, "height": 1745.0},
    {"east": 2, "north": 30, "height": 1747.0},
    {"east": 24, "north": 22, "height": 1748.5},
    {"east": 50, "north": 26, "height": 1751.2},
    {"east": 72, "north": 18, "height": 1750.0},
    {"east": 92, "north": 24, "height": 1750.4},
    {"east": 8, "north": 58, "height": 1751.9},
    {"east": 32, "north": 48, "height": 1753.4},
    {"east": 60, "north": 52, "height": 1755.5},
    {"east": 86, "north": 54, "height": 1755.2},
    {"east": 44, "north": 68, "height": 1757.0}
  ],
  "shade_trees": [
    {"east": 27, "north": 17, "radius": 4},
    {"east": 63, "north": 34, "radius": 5},
    {"east": 20, "north": 49, "radius": 3},
    {"east": 88, "north": 6, "radius": 4.5}
  ],
  "obstacles": [
    {
      "name": "Drain",
      "line": [{"east": 47, "north": 72}, {"east": 44, "north": 30}, {"east": 48, "north": -12}],
      "width": 1.5
    },
    {
      "name": "Footpath",
      "line": [{"east": -12, "north": 42}, {"east": 45, "north": 30}, {"east": 99, "north": 21}],
      "width": 1
    },
    {
      "name": "Rock",
      "area": [{"east": 66, "north": 6}, {"east": 72, "north": 7}, {"east": 69, "north": 11}]
    },
    {
      "name": "Wet ground",
      "area": [
        {"east": -6, "north": 0}, {"east": 16, "north": -1},
        {"east": 13, "north": 10}, {"east": -4, "north": 15}
      ]
    }
  ],
  "alley": 1,
  "spacing": {"in_row": 2, "between_rows": 2},
  "plot": {"rows": 2, "trees_per_row": 5, "border": 1},
  "varieties": ["74110", "74112", "74158", "Dessu", "Geisha", "Wush Wush"],
  "blocks": 3,
  "seed": 2027
}
