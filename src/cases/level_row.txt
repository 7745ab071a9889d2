Today, the arch STANDS.
  Least outward push:    40.00 kN
  Greatest outward push: no limit short of crushing

With the proposed 10.00 kN, the arch STANDS.
  Least outward push:    46.67 kN
  Greatest outward push: no limit short of crushing

Collapse load: no multiple of the proposed loads makes the arch hinge or slide.
  The strength of the stone and the ground would set the limit.

Forces are for a width of 1.000 m. No margin of safety is applied,
and neither crushing nor the ground is checked.

With the proposed loads: stands

  ::::::::::::::::::::::::::::::::::*****..................................
  ::::::::::::::::::::::::::::::****::...****..............................
  :::::::::::::::::::::::::*****::::::.......****..........................
  :::::::::::::::::::::****:::::::::::...........****......................
  ::::::::::::::::::***:::::::::::::::...............****..................
  :::::::::::::*****::::::::::::::::::..................****...............
  :::::::::****:::::::::::::::::::::::......................****...........
  ::::*****:::::::::::::::::::::::::::..........................****.......
  ****::::::::::::::::::::::::::::::::..............................****...
  ::::::::::::::::::::::::::::::::::::..................................***

  * thrust line   O hinge   S slides   X comes apart   & more than one

Weights in kN  stone  fill  existing  proposed
arch block 1   40.00  0.00      0.00     10.00
arch block 2   40.00  0.00      0.00      0.00
total          80.00  0.00      0.00     10.00

Thrust lines  today least  today sample  loaded least  loaded sample
arch joint 1      0% 100%     100%  25%       7% 100%      100%  28%
arch joint 2    100%   0%     100%  25%     100%   7%      100%  28%
arch joint 3      0% 100%       0%  75%       0%  93%        0%  72%
Each pair is where the line crosses the joint, from 0% at the inner edge to
100% at the outer, and how much of the joint's friction it uses.
