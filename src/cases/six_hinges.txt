Today, the arch STANDS.
  Least outward push:    11.40 kN
  Greatest outward push: 18.90 kN

With the proposed 16.50 kN, the arch STANDS.
  Least outward push:    14.23 kN
  Greatest outward push: 21.33 kN

Collapse load: 214.84 kN, which is 13.020 times the proposed loads.
  left pier joint 1   hinges on its outer edge, at (-0.700, 0.000)
  arch joint 3        hinges on its inner edge, at (0.238, 2.811)
  arch joint 6        hinges on its outer edge, at (1.244, 3.782)
  arch joint 7        hinges on its outer edge, at (1.756, 3.782)
  arch joint 10       hinges on its inner edge, at (2.762, 2.811)
  right pier joint 1  hinges on its outer edge, at (3.700, 0.000)

Movable load 1 (guests) is worst from x = 0.238 to 2.147, where the arch STANDS.
  Collapse load: 12.69 kN/m², which is 6.349 times the load.
  arch joint 3        hinges on its inner edge, at (0.238, 2.811)
  arch joint 6        hinges on its outer edge, at (1.244, 3.782)
  arch joint 10       hinges on its inner edge, at (2.762, 2.811)
  right pier joint 1  hinges on its outer edge, at (3.700, 0.000)

Movable load 2 (bath) is worst at x = 1.244, where the arch STANDS.
  Collapse load: 15.15 kN, which is 3.030 times the load.
  arch joint 3        hinges on its inner edge, at (0.238, 2.811)
  arch joint 6        hinges on its outer edge, at (1.244, 3.782)
  arch joint 10       hinges on its inner edge, at (2.762, 2.811)
  right pier joint 1  hinges on its outer edge, at (3.700, 0.000)

Forces are for a width of 1.250 m. No margin of safety is applied,
and neither crushing nor the ground is checked.

At collapse: 3.030 times movable load 2

                              ::*O***....::::
                        .:::::**:....******::::::..
                      ....****:::.......:::****:.....
                  ......**:::::::         ::::***.......:
                :::....**..                     .***..::::
               ::::::**.                           .*:::::::
             ::::::**                                **::::::.
            ..::::**                                   **:.....
            ....*O                                       O*....
          .....*                                          **.....
          ....*.                                           .*.:::
         ::::*.                                             :*::::
         :::**:                                             :**:::
         ::*::                                              :::*::
  ......::*:::                                               ...*........
  ........*...                                               ...*........
  .......*....                                               ....*.......
  .......*....                                               .....*......
  ......*.....                                               .....*......
  .....*......                                               ......*.....
  ....*.......                                               .......*....
  ....*.......                                               ........*...
  ...*........                                               ::::::::*:::
  :::*::::::::                                               ::::::::*:::
  ::*:::::::::                                               :::::::::*::
  ::*:::::::::                                               :::::::::*::
  ::*:::::::::                                               :::::::::**:
  :*::::::::::                                               ::::::::::*:
  :*::::::::::                                               ::::::::::*:
  :*::::::::::                                               :::::::::::*
  *:::::::::::                                               :::::::::::O

  * thrust line   O hinge   S slides   X comes apart   & more than one
