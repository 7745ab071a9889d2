Today, the arch STANDS.
  Least outward push:    9.00 kN
  Greatest outward push: 14.93 kN

With the proposed 10.49 kN, the arch STANDS.
  Least outward push:    11.59 kN
  Greatest outward push: 16.12 kN

Collapse load: 39.17 kN, which is 3.735 times the proposed loads.
  left pier joint 1  hinges on its outer edge, at (-0.700, 0.000)
  arch joint 3       hinges on its inner edge, at (0.238, 2.811)
  arch joint 7       hinges on its outer edge, at (1.756, 3.782)
  arch joint 10      hinges on its inner edge, at (2.762, 2.811)

Forces are for a width of 1.000 m. No margin of safety is applied,
and neither crushing nor the ground is checked.

At collapse: 3.735 times the proposed loads

                              :::********O**:
                        .:::::***........:::***::..
                      ....****:::.......:::::::***...
                  .......*:::::::         :::::...**....:
                :::....**..                     ...**.::::
               ::::::**.                           .:**:::::
             ::::::**                                ::*:::::.
            ..::::**                                   **:.....
            ....*O                                       O*....
          .....*                                          .*.....
          ....*.                                           *..:::
         ::::*.                                             *:::::
         :::*::                                             :**:::
         ::*::                                              ::*:::
  ......::*:::                                               ..*.........
  .......*....                                               ...*........
  .......*....                                               ...*........
  ......*.....                                               ....*.......
  ......*.....                                               .....*......
  ....**......                                               .....**.....
  ....*.......                                               ......*.....
  ...*........                                               .......*....
  ...*........                                               ::::::::*:::
  ::*:::::::::                                               ::::::::*:::
  ::*:::::::::                                               ::::::::*:::
  ::*:::::::::                                               ::::::::*:::
  :*::::::::::                                               :::::::::*::
  :*::::::::::                                               :::::::::*::
  :*::::::::::                                               ::::::::::*:
  *:::::::::::                                               ::::::::::*:
  O:::::::::::                                               ::::::::::*:

  * thrust line   O hinge   S slides   X comes apart   & more than one
