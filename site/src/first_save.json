{
  "latest": {"level": "dawn", "number": 1},
  "sheets": [
    {
      "id": {"level": "dawn", "number": 1},
      "standing": [
        {"muzzle": {"x": 4, "y": 5}, "right": {"x": 5, "y": 7}, "left": {"x": 3, "y": 7}}
      ],
      "marks": [
        {
          "stance": {"muzzle": {"x": 3, "y": 3}, "right": {"x": 2, "y": 0}, "left": {"x": 4, "y": 0}},
          "is_crossed_out": true
        },
        {
          "stance": {"muzzle": {"x": 3, "y": 3}, "right": {"x": 0, "y": 4}, "left": {"x": 0, "y": 2}},
          "is_crossed_out": false
        }
      ]
    }
  ],
  "solved": [{"level": "dawn", "number": 3}]
}
