{
  "width": 1,
  "stone": {"unit_weight": 22, "friction": 0.6},
  "inner": [
    [0, 2], [0.061, 2.423], [0.238, 2.811], [0.518, 3.134], [0.877, 3.364], [1.287, 3.485],
    [1.713, 3.485], [2.123, 3.364], [2.482, 3.134], [2.762, 2.811], [2.939, 2.423], [3, 2]
  ],
  "outer": [
    [-0.3, 2], [-0.227, 2.507], [-0.014, 2.973], [0.321, 3.36], [0.752, 3.637], [1.244, 3.782],
    [1.756, 3.782], [2.248, 3.637], [2.679, 3.36], [3.014, 2.973], [3.227, 2.507], [3.3, 2]
  ],
  "joints": [
    [1, 1], [2, 2], [3, 3], [4, 4], [5, 5], [6, 6],
    [8, 8], [9, 9], [10, 10], [11, 11], [12, 12]
  ],
  "left_pier": [{"level": 0, "inner": 0, "outer": -0.7}, {"level": 1, "inner": 0, "outer": -0.7}],
  "right_pier": [
    {"level": 0, "inner": 3, "outer": 3.7},
    {"level": 0.999, "inner": 3, "outer": 3.7}
  ],
  "fill": {"level": 4, "unit_weight": 18},
  "proposed_loads": [
    {"kind": "spread", "name": "guest room floor", "from": -0.7, "to": 3.7, "pressure": 3},
    {"kind": "point", "name": "post", "x": 1.244, "force": 60},
    {"kind": "point", "name": "post", "x": -0.3, "force": 2}
  ],
  "existing_loads": [
    {"kind": "point", "name": "post", "x": 3.3, "force": 2},
    {"kind": "point", "name": "post", "x": 1.756, "force": 1}
  ]
}
