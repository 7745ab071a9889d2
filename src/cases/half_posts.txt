Today, the arch STANDS.
  Least outward push:    10.85 kN
  Greatest outward push: 16.59 kN

With the proposed 25.00 kN, the arch FALLS. One way that it can give:
  left pier joint 1  hinges on its outer edge, at (-0.700, 0.000)
  arch joint 3       hinges on its inner edge, at (0.238, 2.811)
  arch joint 7       hinges on its outer edge, at (1.756, 3.782)
  arch joint 10      hinges on its inner edge, at (2.762, 2.811)

Collapse load: 15.96 kN, which is 0.638 times the proposed loads.
  left pier joint 1  hinges on its outer edge, at (-0.700, 0.000)
  arch joint 3       hinges on its inner edge, at (0.238, 2.811)
  arch joint 7       hinges on its outer edge, at (1.756, 3.782)
  arch joint 10      hinges on its inner edge, at (2.762, 2.811)

Check the survey:
  existing load 1 is between arch block 4 and arch block 5. Try it 1 mm to the left.
  existing load 3 is between arch block 7 and arch block 8. It reflects load 1: try that 1 mm to the right.

Forces are for a width of 1.000 m. No margin of safety is applied,
and neither crushing nor the ground is checked.

At collapse: 0.638 times the proposed loads

                              :::....****O**:
                        .::::::*******...:::****:..
                      ....:*****:.......::::::::**...
                  .......**::::::         :::::...**....:
                :::....**..                     ....*.::::
               ::::::**.                           .:**:::::
             ::::::**                                ::*:::::.
            ..::::**                                   **:.....
            ....*O                                       O*....
          .....*                                          .*.....
          ....*.                                           *..:::
         ::::*.                                             *:::::
         :::*::                                             :**:::
         ::*::                                              ::*:::
  ......::*:::                                               ..*.........
  .......*....                                               ...*........
  .......*....                                               ...*........
  ......*.....                                               ....*.......
  ......*.....                                               ....*.......
  ....**......                                               .....*......
  ....*.......                                               ......*.....
  ...*........                                               .......*....
  ...*........                                               :::::::*::::
  ::*:::::::::                                               :::::::*::::
  ::*:::::::::                                               ::::::::*:::
  ::*:::::::::                                               ::::::::*:::
  :**:::::::::                                               ::::::::**::
  :*::::::::::                                               :::::::::*::
  :*::::::::::                                               :::::::::*::
  *:::::::::::                                               ::::::::::*:
  O:::::::::::                                               ::::::::::*:

  * thrust line   O hinge   S slides   X comes apart   & more than one
