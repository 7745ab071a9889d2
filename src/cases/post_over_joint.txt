Today, the arch STANDS.
  Least outward push:    9.00 kN
  Greatest outward push: 14.60 kN

With the proposed 15.00 kN, the arch STANDS.
  Least outward push:    14.76 kN
  Greatest outward push: 15.94 kN

Collapse load: 17.24 kN, which is 1.149 times the proposed loads.
  arch joint 1   slides
  arch joint 4   hinges on its inner edge, at (0.518, 3.134)
  arch joint 8   hinges on its outer edge, at (2.248, 3.637)
  arch joint 10  hinges on its inner edge, at (2.762, 2.811)
  Caution: an arch that fails by sliding may give way under less than this.

Check the survey:
  proposed load 1 is between arch block 7 and arch block 8. Try it 1 mm to the left.

Forces are for a width of 1.000 m. No margin of safety is applied,
and neither crushing nor the ground is checked.

At collapse: 1.149 times the proposed loads

                              :::........::::
                        .::::::::****************O.
                      ....::::***.......::::::::..*..
                  ........****:::         :::::....**...:
                :::....***.                     .....*::::
               ::::::O*.                           .:**:::::
             ::::::***                               ::*:::::.
            ..:::**:                                   :*:.....
            ....**                                       O*....
          ....**                                          *......
          ....*.                                           *..:::
         :::**.                                             *:::::
         :::*::                                             :*::::
         :**::                                              ::*:::
  ......::*S::                                               .*..........
  .......*....                                               ..*.........
  .......*....                                               ...*........
  ......*.....                                               ...*........
  .....*......                                               ....*.......
  ....**......                                               ....**......
  ....*.......                                               .....*......
  ...*........                                               ......*.....
  ...*........                                               ::::::*:::::
  ::*:::::::::                                               :::::::*::::
  ::*:::::::::                                               :::::::*::::
  ::*:::::::::                                               :::::::*::::
  :**:::::::::                                               ::::::::*:::
  :*::::::::::                                               ::::::::*:::
  :*::::::::::                                               ::::::::*:::
  *:::::::::::                                               :::::::::*::
  *:::::::::::                                               :::::::::*::

  * thrust line   O hinge   S slides   X comes apart   & more than one
