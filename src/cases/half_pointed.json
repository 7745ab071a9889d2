{
  "width": 1.2,
  "stone": {"unit_weight": 23, "friction": 0.7},
  "centre_line": -4.25,
  "inner": [
    [-5.5, 1.8], [-5.465, 2.172], [-5.361, 2.531], [-5.191, 2.864], [-4.961, 3.159], [-4.68, 3.405],
    [-4.25, 3.633]
  ],
  "outer": [[-5.85, 1.8], [-5.692, 2.644], [-5.217, 3.398], [-4.882, 3.691], [-4.25, 4.005]],
  "joints": [[1, 1], [3, 2], [5, 3], [6, 4]],
  "left_pier": [
    {"level": 0, "inner": -5.5, "outer": -6.3},
    {"level": 0.9, "inner": -5.5, "outer": -6.2}
  ],
  "fill": {"level": 4.1, "unit_weight": 17},
  "movable_loads": [{"kind": "point", "name": "bath", "from": -4, "to": -2.3, "force": 5}]
}
