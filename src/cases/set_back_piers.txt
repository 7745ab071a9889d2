Today, the arch STANDS.
  Least outward push:    9.00 kN
  Greatest outward push: 14.08 kN

With the proposed 28.70 kN, the arch FALLS. One way that it can give:
  arch joint 3        hinges on its inner edge, at (0.238, 2.811)
  arch joint 6        hinges on its outer edge, at (1.244, 3.782)
  arch joint 10       hinges on its inner edge, at (2.762, 2.811)
  right pier joint 1  hinges on its outer edge, at (3.700, 0.000)

Collapse load: 27.89 kN, which is 0.972 times the proposed loads.
  arch joint 3        hinges on its inner edge, at (0.238, 2.811)
  arch joint 6        hinges on its outer edge, at (1.244, 3.782)
  arch joint 10       hinges on its inner edge, at (2.762, 2.811)
  right pier joint 1  hinges on its outer edge, at (3.700, 0.000)

Check the survey:
  left pier is set back. List a bed 1 mm under the springing.
  right pier is set back. List a bed 1 mm under the springing.

Forces are for a width of 1.000 m. No margin of safety is applied,
and neither crushing nor the ground is checked.

At collapse: 0.972 times the proposed loads

                              :**O****...::::
                        .******::.....*****::::::..
                      ...*:::::::.......:::****:.....
                  .....**.:::::::         ::::***.......:
                :::..**....                     .***..::::
               :::::**..                           .**::::::
             ::::::*:                                **::::::.
            ..::::*:                                   **:.....
            ....*O                                       O*....
          .....*                                          **.....
          .....*                                           .*.:::
         ::::.*                                             :*::::
         :::**:                                             :**:::
         :::*:                                              :::*::
  ......:::*::                                               ...*........
  .........*.                                                 ..*........
  ........*..                                                 ...*.......
  .......*...                                                 ...*.......
  .......*...                                                 ....*......
  ......*....                                                 .....*.....
  .....*.....                                                 ......*....
  ....*......                                                 ......*....
  ....*......                                                 :::::::*:::
  ::::*::::::                                                 :::::::*:::
  :::*:::::::                                                 ::::::::*::
  :::*:::::::                                                 ::::::::*::
  ::**:::::::                                                 ::::::::**:
  ::*::::::::                                                 :::::::::*:
  ::*::::::::                                                 :::::::::*:
  :*:::::::::                                                 :::::::::*:
  :*:::::::::                                                 ::::::::::O

  * thrust line   O hinge   S slides   X comes apart   & more than one
