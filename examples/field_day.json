{
  "title": "Field day terrace",
  "field": [
    {"east": 0, "north": 0},
    {"east": 42, "north": 0},
    {"east": 42, "north": 16},
    {"east": 0, "north": 16}
  ],
  "spot_heights": [
    {"east": 0, "north": 0, "height": 1750},
    {"east": 42, "north": 0, "height": 1750},
    {"east": 42, "north": 16, "height": 1754},
    {"east": 0, "north": 16, "height": 1754}
  ],
  "obstacles": [
    {"name": "Footpath", "line": [{"east": -5, "north": -2}, {"east": 47, "north": -2}], "width": 1}
  ],
  "spacing": {"in_row": 2, "between_rows": 2},
  "varieties": ["74110", "Geisha", "Wush Wush"],
  "blocks": 2,
  "seed": 7,
  "fixed_plots": [{"plot": 2, "variety": "Geisha"}, {"plot": 1, "variety": "Wush Wush"}]
}
