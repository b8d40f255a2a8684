{
  "trucks": [
    {
      "name": "Two-axle", "width_m": 2.5,
      "axle_spacings_m": [4.2], "front_axles": 1, "empty_axle_kg": [4200, 2800],
      "cargo": [
        {"name": "rice", "count": 160, "each_kg": 50, "at_m": 3.0},
        {"name": "water tank", "count": 2, "each_kg": 1050, "at_m": 4.4},
        {"name": "generator", "each_kg": 900, "at_m": 5.6}
      ]
    },
    {
      "name": "Three-axle", "width_m": 2.5,
      "axle_spacings_m": [3.9, 1.4], "front_axles": 1, "empty_axle_kg": [4400, 2300, 2300],
      "cargo": [{"name": "flour", "count": 360, "each_kg": 25, "at_m": 3.6}],
      "spare": [{"at_m": 2.0, "kg": 1500}]
    }
  ],
  "route": [
    {
      "name": "Mill Creek", "span_m": 6,
      "rating": {
        "normal": {"bending_knm": 140, "axle_kg": 10000, "width_m": 3.0},
        "alone": {"bending_knm": 165, "axle_kg": 12000, "width_m": 3.5}
      }
    },
    {
      "name": "Gorge", "span_m": 24,
      "rating": {
        "normal": {"bending_knm": 950, "axle_kg": 11000, "width_m": 2.6},
        "alone": {"bending_knm": 1200, "axle_kg": 13000, "width_m": 3.2}
      }
    }
  ]
}
