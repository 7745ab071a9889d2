Today, the arch STANDS.
  Least outward push:    9.41 kN
  Greatest outward push: 15.22 kN

With the proposed 75.20 kN, the arch FALLS. One way that it can give:
  left pier joint 1  hinges on its outer edge, at (-0.700, 0.000)
  left pier joint 2  slides
  arch joint 6       slides
  arch joint 9       hinges on its inner edge, at (2.762, 2.811)

Collapse load: 15.75 kN, which is 0.209 times the proposed loads.
  arch joint 3        hinges on its inner edge, at (0.238, 2.811)
  arch joint 6        hinges on its outer edge, at (1.244, 3.782)
  arch joint 8        hinges on its inner edge, at (2.482, 3.134)
  right pier joint 1  hinges on its outer edge, at (3.700, 0.000)

Check the survey:
  arch block 6 turns by more than 30 degrees. Is a joint missing?
  right pier has no bed within 1 m of the springing. Is one missing?
  existing load 1 is between arch block 10 and right pier block 2. Try it 1 mm to the left.
  proposed load 2 is between arch block 5 and arch block 6. Try it 1 mm to the left.
  proposed load 3 is between left pier block 2 and arch block 1. Try it 1 mm to the left.

Forces are for a width of 1.000 m. No margin of safety is applied,
and neither crushing nor the ground is checked.

At collapse: 0.209 times the proposed loads

                              ::*O**.........
                        .:::::**:...*****........::
                      ....****:::.......*****...:::::
                  .......*:::::::         ...****:::::::.
                :::....**..                     :***::....
               ::::::**.                           :O.......
             ::::::**                                ***.....:
            ..::::**                                   **.:::::
            ....*O                                       **::::
          .....*                                          :*:::::
          ....*.                                           :*:...
         ::::*.                                             .*....
         :::**:                                             ..*...
         ::*::                                              ...*..
  ......::*:::                                               :::*::::::::
  ........*...                                               ::::*:::::::
  .......*....                                               ::::*:::::::
  ......*.....                                               :::::*::::::
  ......*.....                                               :::::*::::::
  .....*......                                               ::::::*:::::
  ....*.......                                               :::::::*::::
  ....*.......                                               ::::::::*:::
  ...*........                                               ........*...
  :::*::::::::                                               ........*...
  ::*:::::::::                                               .........*..
  ::*:::::::::                                               .........*..
  ::*:::::::::                                               .........**.
  :*::::::::::                                               ..........*.
  :*::::::::::                                               ..........*.
  :*::::::::::                                               ...........*
  *:::::::::::                                               ...........O

  * thrust line   O hinge   S slides   X comes apart   & more than one
