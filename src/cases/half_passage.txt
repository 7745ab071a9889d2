Today, the arch STANDS.
  Least outward push:    9.00 kN
  Greatest outward push: 14.93 kN

With the proposed 19.20 kN, the arch STANDS.
  Least outward push:    13.72 kN
  Greatest outward push: 17.72 kN

Collapse load: 50.24 kN, which is 2.616 times the proposed loads.
  arch joint 3        hinges on its inner edge, at (0.238, 2.811)
  arch joint 6        hinges on its outer edge, at (1.244, 3.782)
  arch joint 10       hinges on its inner edge, at (2.762, 2.811)
  right pier joint 1  hinges on its outer edge, at (3.700, 0.000)

Forces are for a width of 1.000 m. No margin of safety is applied,
and neither crushing nor the ground is checked.

At collapse: 2.616 times the proposed loads

                              :**O*****..::::
                        .:*****::......*****:::::..
                      ...*:::::::.......::::****.....
                  .....**.:::::::         :::::***......:
                :::..**....                     ..**..::::
               :::::**..                           .**::::::
             ::::::*:                                **::::::.
            ..::::*:                                   **:.....
            ....*O                                       O*....
          .....*                                          **.....
          .....*                                           .*.:::
         ::::.*                                             :*::::
         :::**:                                             :**:::
         :::*:                                              :::*::
  ......:::*::                                               ...*........
  ........*...                                               ...*........
  ........*...                                               ....*.......
  .......*....                                               ....*.......
  .......*....                                               .....*......
  ......*.....                                               ......*.....
  .....*......                                               .......*....
  ....*.......                                               .......*....
  ....*.......                                               ::::::::*:::
  ::::*:::::::                                               ::::::::*:::
  :::*::::::::                                               :::::::::*::
  :::*::::::::                                               :::::::::*::
  ::**::::::::                                               :::::::::**:
  ::*:::::::::                                               ::::::::::*:
  ::*:::::::::                                               ::::::::::*:
  :*::::::::::                                               ::::::::::*:
  :*::::::::::                                               :::::::::::O

  * thrust line   O hinge   S slides   X comes apart   & more than one
