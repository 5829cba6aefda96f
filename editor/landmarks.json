[
  { "seed": 10, "q": 40, "r": 95, "kind": "castle", "name": "Greywatch" },
  { "seed": 10, "q": 75, "r": 60, "kind": "mine", "name": "Old Tin Workings" },
  { "seed": 10, "q": -12, "r": 170, "kind": "tower", "name": "Gull Light" }
]
