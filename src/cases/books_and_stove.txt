Today, the arch STANDS.
  Least outward push:    22.50 kN
  Greatest outward push: 37.32 kN

With the proposed 39.00 kN, the arch STANDS.
  Least outward push:    30.61 kN
  Greatest outward push: 43.02 kN

Collapse load: 195.48 kN, which is 5.012 times the proposed loads.
  arch joint 3        hinges on its inner edge, at (0.238, 2.811)
  arch joint 6        hinges on its outer edge, at (1.244, 3.782)
  arch joint 10       hinges on its inner edge, at (2.762, 2.811)
  right pier joint 1  hinges on its outer edge, at (3.700, 0.000)

Movable load 1 (books) is worst from x = 0.238 to 2.147, where the arch FALLS.
  Collapse load: 10.87 kN/m², which is 0.906 times the load.
  arch joint 3        hinges on its inner edge, at (0.238, 2.811)
  arch joint 6        hinges on its outer edge, at (1.244, 3.782)
  arch joint 10       hinges on its inner edge, at (2.762, 2.811)
  right pier joint 1  hinges on its outer edge, at (3.700, 0.000)

Movable load 2 (stove) is worst at x = 1.100, where the arch STANDS.
  Collapse load: 30.29 kN, which is 3.029 times the load.
  arch joint 3        hinges on its inner edge, at (0.238, 2.811)
  arch joint 6        hinges on its outer edge, at (1.244, 3.782)
  arch joint 10       hinges on its inner edge, at (2.762, 2.811)
  right pier joint 1  hinges on its outer edge, at (3.700, 0.000)

Forces are for a width of 2.500 m. No margin of safety is applied,
and neither crushing nor the ground is checked.

At collapse: 0.906 times movable load 1

                              :**O********:::
                        .:::***::........:***::::..
                      ...***:::::.......:::::****....
                  .....**.:::::::         :::::.**......:
                :::...*....                     ..**..::::
               :::::**..                           .**::::::
             ::::::*:                                :*::::::.
            ..::::*:                                   **:.....
            ....*O                                       O*....
          .....*                                          **.....
          ....*.                                           .*.:::
         ::::.*                                             :*::::
         :::**:                                             :**:::
         :::*:                                              :::*::
  ......:::*::                                               ...*........
  ........*...                                               ...*........
  ........*...                                               ....*.......
  .......*....                                               ....*.......
  .......*....                                               .....*......
  .....**.....                                               ......*.....
  .....*......                                               .......*....
  ....*.......                                               .......*....
  ....*.......                                               ::::::::*:::
  :::*::::::::                                               ::::::::*:::
  :::*::::::::                                               :::::::::*::
  :::*::::::::                                               :::::::::*::
  ::*:::::::::                                               :::::::::**:
  ::*:::::::::                                               ::::::::::*:
  ::*:::::::::                                               ::::::::::*:
  :*::::::::::                                               ::::::::::*:
  :*::::::::::                                               :::::::::::O

  * thrust line   O hinge   S slides   X comes apart   & more than one
