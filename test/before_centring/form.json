{
  "customer": "",
  "spare_rate": 3.00,
  "bundle_size": 25,
  "plots": [
    {
      "name": "Les Crais",
      "corners": [
        {
          "east": 0.00,
          "north": 0.00
        },
        {
          "east": 100.00,
          "north": 0.00
        },
        {
          "east": 100.00,
          "north": 50.00
        },
        {
          "east": 0.00,
          "north": 50.00
        }
      ],
      "obstacles": [
        {
          "name": "Track",
          "corners": [
            {
              "east": 40.00,
              "north": -10.00
            },
            {
              "east": 40.00,
              "north": 60.00
            }
          ],
          "clearance": 2.00,
          "tractor": "passes"
        }
      ],
      "planting": {
        "direction": {
          "along_side": 0
        },
        "row_spacing": 2.50,
        "vine_spacing": 1.20,
        "turning_room": 6.00,
        "side_margin": 1.50
      },
      "grape": "Gamay",
      "active_lime": 18.00,
      "drought": "moderate",
      "vigour": "medium"
    }
  ]
}
