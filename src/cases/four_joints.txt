Today, the arch STANDS.
  Least outward push:    4.91 kN
  Greatest outward push: 15.00 kN

With the proposed 19.20 kN, the arch STANDS.
  Least outward push:    7.13 kN
  Greatest outward push: 17.72 kN

Collapse load: no multiple of the proposed loads makes the arch hinge or slide.
  The strength of the stone and the ground would set the limit.

Check the survey:
  arch block 1 turns by more than 30 degrees. Is a joint missing?
  arch block 2 turns by more than 30 degrees. Is a joint missing?
  arch block 3 turns by more than 30 degrees. Is a joint missing?

Forces are for a width of 1.000 m. No margin of safety is applied,
and neither crushing nor the ground is checked.

With the proposed loads: stands

                              ...............
                        ...........................
                      ...............................
                  *******........         ..............:
                ::*......******************************:::
               ::*:::********************************::*::::
             ::::*:**                                *:*::::::
            ::::*:*:                                  ***::::::
            ::::**                                      *::::::
          :::::**                                        **::::::
          ::::**                                          **:::::
         ::::**                                           ***:::::
         :::**:                                            *:*::::
         :**:*                                              *:**::
  ......:*::*:                                               *..*........
  .......*..*.                                               *...*.......
  ......*..*..                                               .*..*.......
  ......*..*..                                               .*...*......
  .....*..*...                                               ..*..*......
  ....**..*...                                               ..**..*.....
  ....*..*....                                               ...*...*....
  ...*...*....                                               ...*....*...
  ...*..*.....                                               ::::*:::*:::
  ::*:::*:::::                                               ::::*:::*:::
  ::*:::*:::::                                               ::::*::::*::
  ::*:::*:::::                                               ::::*::::*::
  :*::::*:::::                                               :::::*:::**:
  :*:::*::::::                                               :::::*::::*:
  :*:::*::::::                                               :::::*::::*:
  *::::*::::::                                               :::::*:::::*
  *::::*::::::                                               :::::*:::::*

  * thrust line   O hinge   S slides   X comes apart   & more than one
