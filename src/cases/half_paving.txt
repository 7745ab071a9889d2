Today, the arch STANDS.
  Least outward push:    12.77 kN
  Greatest outward push: 18.12 kN

With the proposed 19.20 kN, the arch STANDS.
  Least outward push:    17.49 kN
  Greatest outward push: 20.80 kN

Collapse load: 43.73 kN, which is 2.277 times the proposed loads.
  arch joint 3        hinges on its inner edge, at (0.238, 2.811)
  arch joint 6        hinges on its outer edge, at (1.244, 3.782)
  arch joint 10       hinges on its inner edge, at (2.762, 2.811)
  right pier joint 1  hinges on its outer edge, at (3.700, 0.000)

Forces are for a width of 1.000 m. No margin of safety is applied,
and neither crushing nor the ground is checked.

At collapse: 2.277 times the proposed loads

                              :**O******.::::
                        .:*****::.......****:::::..
                      ...**::::::.......::::****.....
                  .....**.:::::::         :::::***......:
                :::...*....                     ..**..::::
               :::::**..                           .**::::::
             ::::::*:                                :*::::::.
            ..::::*:                                   **:.....
            ....*O                                       O*....
          .....*                                          **.....
          .....*                                           .*.:::
         ::::.*                                             *:::::
         :::**:                                             :**:::
         :::*:                                              :::*::
  ......:::*::                                               ..*.........
  ........*...                                               ...*........
  ........*...                                               ....*.......
  .......*....                                               ....*.......
  .......*....                                               .....*......
  ......*.....                                               .....**.....
  .....*......                                               .......*....
  ....*.......                                               .......*....
  ....*.......                                               ::::::::*:::
  :::*::::::::                                               ::::::::*:::
  :::*::::::::                                               ::::::::*:::
  :::*::::::::                                               :::::::::*::
  ::*:::::::::                                               :::::::::*::
  ::*:::::::::                                               ::::::::::*:
  :*::::::::::                                               ::::::::::*:
  :*::::::::::                                               ::::::::::*:
  :*::::::::::                                               :::::::::::O

  * thrust line   O hinge   S slides   X comes apart   & more than one
