{
  "width": 1,
  "stone": {"unit_weight": 22, "friction": 0.6},
  "inner": [
    [-2.0, 0.0], [-1.932, 0.518], [-1.732, 1.0], [-1.414, 1.414], [-1.0, 1.732], [-0.518, 1.932],
    [0.0, 2.0], [0.518, 1.932], [1.0, 1.732], [1.414, 1.414], [1.732, 1.0], [1.932, 0.518],
    [2.0, 0.0]
  ],
  "outer": [
    [-2.1, 0.0], [-2.028, 0.544], [-1.819, 1.05], [-1.485, 1.485], [-1.05, 1.819], [-0.544, 2.028],
    [0.0, 2.1], [0.544, 2.028], [1.05, 1.819], [1.485, 1.485], [1.819, 1.05], [2.028, 0.544],
    [2.1, 0.0]
  ],
  "joints": [
    [1, 1], [2, 2], [3, 3], [4, 4], [5, 5], [6, 6], [7, 7], [8, 8], [9, 9], [10, 10], [11, 11],
    [12, 12], [13, 13]
  ],
  "proposed_loads": [{"kind": "point", "name": "post", "x": -1, "force": 1}]
}
