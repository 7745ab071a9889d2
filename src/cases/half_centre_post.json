{
  "width": 1,
  "stone": {"unit_weight": 22, "friction": 0.6},
  "inner": [[0, 2], [0.061, 2.423], [0.238, 2.811], [0.518, 3.134], [0.877, 3.364], [1.287, 3.485]],
  "outer": [
    [-0.3, 2], [-0.227, 2.507], [-0.014, 2.973], [0.321, 3.36], [0.752, 3.637], [1.244, 3.782]
  ],
  "joints": [[1, 1], [2, 2], [3, 3], [4, 4], [5, 5], [6, 6]],
  "left_pier": [{"level": 0, "inner": 0, "outer": -0.7}, {"level": 1, "inner": 0, "outer": -0.7}],
  "fill": {"level": 4, "unit_weight": 18},
  "proposed_loads": [
    {"kind": "spread", "name": "guest room floor", "from": -0.7, "to": 3.7, "pressure": 3},
    {"kind": "point", "name": "partition", "x": 0.9, "force": 6}
  ],
  "existing_loads": [
    {"kind": "point", "name": "post", "x": 1.5, "force": 6},
    {"kind": "point", "name": "post", "x": 0.752, "force": 3}
  ],
  "centre_line": 1.5
}
