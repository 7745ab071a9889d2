{
  "width": 1,
  "stone": {"unit_weight": 20, "friction": 1},
  "inner": [[0, 0], [2, 0], [4, 0]],
  "outer": [[0, 1], [2, 1], [4, 1]],
  "joints": [[1, 1], [2, 2], [3, 3]],
  "proposed_loads": [{"kind": "point", "name": "post", "x": 1, "force": 10}]
}
