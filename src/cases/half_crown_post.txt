Today, the arch STANDS.
  Least outward push:    13.51 kN
  Greatest outward push: 33.01 kN

With the proposed 12.00 kN, the arch STANDS.
  Least outward push:    17.28 kN
  Greatest outward push: 40.26 kN

Collapse load: 224.19 kN, which is 18.682 times the proposed loads.
  arch joint 1  hinges on its outer edge, at (-2.078, 1.200)
  arch joint 3  hinges on its inner edge, at (-1.000, 1.732)
  arch joint 6  hinges on its outer edge, at (0.621, 2.318)
  arch joint 9  hinges on its inner edge, at (1.732, 1.000)

Check the survey:
  existing load 1 is between arch block 4 and arch block 5. Try it 1 mm to the left.

Forces are for a width of 1.000 m. No margin of safety is applied,
and neither crushing nor the ground is checked.

At collapse: 18.682 times the proposed loads

                               .......::::::::
                        :::...........:::::******O**.
                   :::::::::.........******:::::...****...
               ..::::::::::::....****.:::::::::........***.:::
             .....:::::::::******..... ::::::::..........:**::::
          ..........:::****                       ......::::*::::::
         .........***O*                               .::::::*:::::.
       :::....****.                                       :::**::.....
     :::::****...                                           :::*........
    ::****::::.                                               ..**.......
  O***:::::::                                                   ..*........
   ::::::::                                                       **......
      ::::                                                         .O..

  * thrust line   O hinge   S slides   X comes apart   & more than one
