{
  "width": 1,
  "stone": {"unit_weight": 20, "friction": 0.2},
  "inner": [[0, 0], [2, 2], [4, 0]],
  "outer": [[-1, 0], [2, 3], [5, 0]],
  "joints": [[1, 1], [2, 2], [3, 3]],
  "proposed_loads": [
    {"kind": "point", "name": "post", "x": 0, "force": 20},
    {"kind": "point", "name": "post", "x": 4, "force": 20}
  ]
}
