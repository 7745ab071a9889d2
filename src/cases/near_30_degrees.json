{
  "width": 1,
  "stone": {"unit_weight": 22, "friction": 0.6},
  "inner": [[-1, 1.732], [0, 2], [1, 1.732]],
  "outer": [[-1.15, 1.992], [0, 2.3], [1.151, 1.992]],
  "joints": [[1, 1], [2, 2], [3, 3]]
}
