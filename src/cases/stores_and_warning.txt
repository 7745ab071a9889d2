Today, the arch STANDS.
  Least outward push:    8.85 kN
  Greatest outward push: 14.93 kN

With the proposed 19.20 kN, the arch STANDS.
  Least outward push:    13.34 kN
  Greatest outward push: 17.72 kN

Collapse load: 54.55 kN, which is 2.841 times the proposed loads.
  arch joint 2        hinges on its inner edge, at (0.061, 2.423)
  arch joint 5        hinges on its outer edge, at (1.244, 3.782)
  arch joint 9        hinges on its inner edge, at (2.762, 2.811)
  right pier joint 1  hinges on its outer edge, at (3.700, 0.000)

Movable load 1 (stores) is worst from x = 0.061 to 2.107, where the arch STANDS.
  Collapse load: 9.39 kN/m², which is 2.348 times the load.
  arch joint 2        hinges on its inner edge, at (0.061, 2.423)
  arch joint 5        hinges on its outer edge, at (1.244, 3.782)
  arch joint 9        hinges on its inner edge, at (2.762, 2.811)
  right pier joint 1  hinges on its outer edge, at (3.700, 0.000)

Check the survey:
  arch block 2 turns by more than 30 degrees. Is a joint missing?

Forces are for a width of 1.000 m. No margin of safety is applied,
and neither crushing nor the ground is checked.

At collapse: 2.348 times movable load 1

                              .**O********...
                        :...***..::::::::.***....::
                      :::***.....:::::::.....***:::::
                  :::::**:.......         .....:**::::::.
                ...:::*::::                     ::**::....
               ......*::                           :**......
             ......**                                .*......:
            ......*.                                   **.:::::
            .....*                                       O*::::
          ......**                                        **:::::
          .....*                                           :*:...
         ::::.O                                             .*....
         ::::*:                                             .**...
         :::*:                                              ...*..
  ......:::*::                                               :::*::::::::
  .........*..                                               :::*::::::::
  ........*...                                               ::::*:::::::
  ........*...                                               ::::*:::::::
  .......*....                                               :::::*::::::
  ......**....                                               ::::::*:::::
  .....*......                                               :::::::*::::
  .....*......                                               :::::::*::::
  ....*.......                                               ........*...
  ::::*:::::::                                               ........*...
  ::::*:::::::                                               .........*..
  :::*::::::::                                               .........*..
  :::*::::::::                                               .........**.
  ::*:::::::::                                               ..........*.
  ::*:::::::::                                               ..........*.
  ::*:::::::::                                               ..........*.
  ::*:::::::::                                               ...........O

  * thrust line   O hinge   S slides   X comes apart   & more than one
