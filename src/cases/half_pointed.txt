Today, the arch STANDS.
  Least outward push:    5.23 kN
  Greatest outward push: 16.71 kN

Movable load 1 (bath) is worst at x = -3.618, where the arch STANDS.
  Collapse load: 49.07 kN, which is 9.814 times the load.
  arch joint 1  hinges on its outer edge, at (-5.850, 1.800)
  arch joint 4  hinges on its inner edge, at (-4.680, 3.405)
  arch joint 5  hinges on its outer edge, at (-3.618, 3.691)
  arch joint 7  hinges on its inner edge, at (-3.139, 2.531)

Check the survey:
  arch block 4 turns by more than 30 degrees. Is a joint missing?

Forces are for a width of 1.200 m. No margin of safety is applied,
and neither crushing nor the ground is checked.

At collapse: 9.814 times movable load 1

                               .....
                           ............
                       ..................*O
                     :::..........*******::*::
                   :::::::O******* ....:::::*::
                 .::::::***             ::::*:...
                .....:**:                 :..*....
               .....**                      ..*.....
              ....**                          .*.....
            .....*..                           .*.....
           ....**.                              .*...::
           :::*..                                O::::::
          :::*:::                                 *:::::
          ::*:::                                   *::::
          :*::::                                   *:::::
         :*::::                                    :*::::
         :*::::                                    :*::::
   .....*O:::::                                    ..*.........
   .....*......                                    ...*........
   ....*.......                                    ...*........
   ....*.......                                    ....*.......
   ...*........                                    ....*.......
   ..**........                                    .....*......
   ..*.........                                    ::::::*:::::
   ::*:::::::::                                    ::::::*:::::
   :*::::::::::                                    ::::::*:::::
   :*::::::::::                                    :::::::*::::
   :*::::::::::                                    :::::::*:::::
  :*:::::::::::                                    :::::::*:::::
  :*:::::::::::                                    ::::::::*::::
  :*:::::::::::                                    ::::::::*::::

  * thrust line   O hinge   S slides   X comes apart   & more than one
