Today, the arch STANDS.
  Least outward push:    12.66 kN
  Greatest outward push: 33.53 kN

With the proposed 12.00 kN, the arch STANDS.
  Least outward push:    17.31 kN
  Greatest outward push: 42.31 kN

Collapse load: 217.84 kN, which is 18.153 times the proposed loads.
  arch joint 1  hinges on its outer edge, at (-2.078, 1.200)
  arch joint 1  slides
  arch joint 6  slides
  arch joint 9  hinges on its inner edge, at (1.732, 1.000)
  Caution: an arch that fails by sliding may give way under less than this.

Forces are for a width of 1.000 m. No margin of safety is applied,
and neither crushing nor the ground is checked.

At collapse: 18.153 times the proposed loads

                               .......::::::::
                        :::...........::::::********.
                   :::::::::..........******::::S..****...
               ..::::::::::::....*****:::::::::........***.:::
             .....:::::::::******..... ::::::::..........:**::::
          ..........::*****                       ......::::*::::::
         .........*****                               .::::::*:::::.
       :::....****.                                       :::**::.....
     ::::*****...                                           :::*........
    ::***:::::.                                               ..**.......
  O***:::::::                                                   ..*........
   ::S:::::                                                       **......
      ::::                                                         .O..

  * thrust line   O hinge   S slides   X comes apart   & more than one

Weights in kN  stone  fill  existing  proposed
arch block 1    5.01  0.00      0.45      0.00
arch block 2    5.01  0.00      0.75      0.00
arch block 3    5.00  0.00      4.87      0.00
arch block 4    5.01  0.00      0.18      0.00
arch block 5    5.01  0.00      0.18      0.00
arch block 6    5.00  0.00      4.87     12.00
arch block 7    5.01  0.00      0.75      0.00
arch block 8    5.01  0.00      0.45      0.00
total          40.06  0.00     12.50     12.00

Thrust lines  today least  today most  loaded least  loaded most   collapse
arch joint 1      0%  13%   100%  67%       0%   2%    100%  77%  100% 100%
arch joint 2     14%  41%    55%  39%       3%  26%     47%  45%   33%  54%
arch joint 3     53%  60%    30%  17%      27%  48%     19%  19%    3%  16%
arch joint 4     88%  21%     8%  18%      52%  30%      0%  10%    1%  16%
arch joint 5    100%   0%     0%   0%      78%  28%      0%  13%   29%  55%
arch joint 6     88%  21%     8%  18%     100%  21%     21%  37%   97% 100%
arch joint 7     53%  60%    30%  17%      66%  75%     47%   2%   73%  91%
arch joint 8     14%  41%    55%  39%      17%  45%     61%  30%   16%  43%
arch joint 9      0%  13%   100%  67%       0%  12%    100%  62%    0%   1%
Each pair is where the line crosses the joint, from 0% at the inner edge to
100% at the outer, and how much of the joint's friction it uses.
