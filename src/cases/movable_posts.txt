Today, the arch STANDS.
  Least outward push:    9.00 kN
  Greatest outward push: 14.60 kN

Movable load 1 (post) is worst at x = 2.247, where the arch FALLS.
  Collapse load: 11.92 kN, which is 0.795 times the load.
  arch joint 1  slides
  arch joint 4  hinges on its inner edge, at (0.518, 3.134)
  arch joint 8  hinges on its outer edge, at (2.248, 3.637)
  arch joint 8  slides
  Caution: an arch that fails by sliding may give way under less than this.

Movable load 2 (post) is worst at x = 2.248, where the arch STANDS.
  Collapse load: 17.24 kN, which is 1.149 times the load.
  arch joint 1   slides
  arch joint 4   hinges on its inner edge, at (0.518, 3.134)
  arch joint 8   hinges on its outer edge, at (2.248, 3.637)
  arch joint 10  hinges on its inner edge, at (2.762, 2.811)
  Caution: an arch that fails by sliding may give way under less than this.

Forces are for a width of 1.000 m. No margin of safety is applied,
and neither crushing nor the ground is checked.

At collapse: 0.795 times movable load 1

                              :::........::::
                        .::::::::****************O.
                      ....::::***.......::::::::S.*..
                  ........****:::         :::::....**...:
                :::....***.                     .....**:::
               ::::::O*.                           .:::*::::
             ::::::***                               :::*::::.
            ..:::**:                                   ::**....
            ....**                                       ..*...
          ....**                                          ..*....
          ....*.                                           .*.:::
         :::**.                                             :**:::
         :::*::                                             ::*:::
         :**::                                              :::**:
  ......::*S::                                               ...*........
  .......*....                                               ....*.......
  .......*....                                               ....*.......
  ......*.....                                               .....*......
  .....*......                                               .....*......
  ....**......                                               ......*.....
  ....*.......                                               .......*....
  ...*........                                               .......*....
  ...*........                                               ::::::::*:::
  ::*:::::::::                                               ::::::::*:::
  ::*:::::::::                                               ::::::::*:::
  ::*:::::::::                                               :::::::::*::
  :**:::::::::                                               :::::::::*::
  :*::::::::::                                               :::::::::*::
  :*::::::::::                                               ::::::::::*:
  *:::::::::::                                               ::::::::::*:
  *:::::::::::                                               ::::::::::*:

  * thrust line   O hinge   S slides   X comes apart   & more than one
