{
  "width": 1,
  "stone": {"unit_weight": 22, "friction": 2},
  "inner": [[-1.732, 1.0], [-1.414, 1.414], [-1.0, 1.732], [-0.518, 1.932], [0.0, 2.0]],
  "outer": [[-2.078, 1.2], [-1.697, 1.697], [-1.2, 2.078], [-0.621, 2.318], [0.0, 2.4]],
  "joints": [[1, 1], [2, 2], [3, 3], [4, 4], [5, 5]],
  "centre_line": 0,
  "existing_loads": [{"kind": "point", "name": "post", "x": 0, "force": 6}],
  "proposed_loads": [{"kind": "point", "name": "stove", "x": 0.9, "force": 12}]
}
