Today, the arch STANDS.
  Least outward push:    9.00 kN
  Greatest outward push: 14.93 kN

With the proposed 20.00 kN, the arch FALLS. One way that it can give:
  arch joint 3        hinges on its inner edge, at (0.238, 2.811)
  arch joint 6        hinges on its outer edge, at (1.244, 3.782)
  arch joint 9        hinges on its inner edge, at (2.482, 3.134)
  right pier joint 1  hinges on its outer edge, at (3.700, 0.000)

Collapse load: 13.05 kN, which is 0.652 times the proposed loads.
  arch joint 3        hinges on its inner edge, at (0.238, 2.811)
  arch joint 6        hinges on its outer edge, at (1.244, 3.782)
  arch joint 9        hinges on its inner edge, at (2.482, 3.134)
  right pier joint 1  hinges on its outer edge, at (3.700, 0.000)

Movable load 1 (bath) has no worst place, since the arch falls without it.

Forces are for a width of 1.000 m. No margin of safety is applied,
and neither crushing nor the ground is checked.

At collapse: 0.652 times the proposed loads

                              ::*O***....::::
                        .::::***:....******::::::..
                      ....***::::.......::****::.....
                  ......**:::::::         ::::***.......:
                :::....**..                     .***..::::
               ::::::**.                           .O:::::::
             ::::::**                                ***:::::.
            ..::::**                                   :*:.....
            ....*O                                       **....
          .....*                                          .*.....
          ....*.                                           .*.:::
         ::::*.                                             :**:::
         :::**:                                             ::*:::
         ::*::                                              :::*::
  ......::*:::                                               ...*........
  ........*...                                               ....*.......
  .......*....                                               ....*.......
  .......*....                                               .....*......
  ......*.....                                               .....*......
  .....*......                                               ......**....
  ....*.......                                               .......*....
  ....*.......                                               ........*...
  ...*........                                               ::::::::*:::
  :::*::::::::                                               :::::::::*::
  :::*::::::::                                               :::::::::*::
  ::*:::::::::                                               :::::::::*::
  ::*:::::::::                                               :::::::::**:
  :*::::::::::                                               ::::::::::*:
  :*::::::::::                                               ::::::::::*:
  :*::::::::::                                               :::::::::::*
  :*::::::::::                                               :::::::::::O

  * thrust line   O hinge   S slides   X comes apart   & more than one
