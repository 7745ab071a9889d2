Today, the arch STANDS.
  Least outward push:    13.70 kN
  Greatest outward push: 17.33 kN

With the proposed 19.20 kN, the arch STANDS.
  Least outward push:    18.42 kN
  Greatest outward push: 19.85 kN

Collapse load: 28.95 kN, which is 1.507 times the proposed loads.
  arch joint 3        hinges on its inner edge, at (0.238, 2.811)
  arch joint 6        hinges on its outer edge, at (1.244, 3.782)
  arch joint 10       hinges on its inner edge, at (2.762, 2.811)
  right pier joint 1  hinges on its outer edge, at (3.700, 0.000)

Check the survey:
  existing load 2 is between arch block 4 and arch block 5. Try it 1 mm to the left.
  existing load 3 is between arch block 7 and arch block 8. It reflects load 2: try that 1 mm to the right.

Forces are for a width of 1.000 m. No margin of safety is applied,
and neither crushing nor the ground is checked.

At collapse: 1.507 times the proposed loads

                              :**O********:::
                        .::****::........:***::::..
                      ...***:::::.......:::::****....
                  .....**.:::::::         :::::.**......:
                :::...*....                     ..**..::::
               :::::**..                           .**::::::
             ::::::*:                                :*::::::.
            ..::::*:                                   **:.....
            ....*O                                       O*....
          .....*                                          **.....
          ....*.                                           .*.:::
         ::::.*                                             *:::::
         :::**:                                             :**:::
         ::*::                                              :::*::
  ......:::*::                                               ...*........
  ........*...                                               ...*........
  ........*...                                               ....*.......
  .......*....                                               ....*.......
  ......*.....                                               .....*......
  .....**.....                                               ......*.....
  .....*......                                               .......*....
  ....*.......                                               .......*....
  ...*........                                               ::::::::*:::
  :::*::::::::                                               ::::::::*:::
  :::*::::::::                                               :::::::::*::
  :::*::::::::                                               :::::::::*::
  ::*:::::::::                                               :::::::::**:
  ::*:::::::::                                               ::::::::::*:
  :*::::::::::                                               ::::::::::*:
  :*::::::::::                                               ::::::::::*:
  :*::::::::::                                               :::::::::::O

  * thrust line   O hinge   S slides   X comes apart   & more than one
