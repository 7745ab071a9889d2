Today, the arch STANDS.
  Least outward push:    4.87 kN
  Greatest outward push: 18.38 kN

With the proposed 20.00 kN, the arch STANDS.
  Least outward push:    14.41 kN
  Greatest outward push: 21.74 kN

Collapse load: 40.53 kN, which is 2.026 times the proposed loads.
  left pier joint 1  hinges on its outer edge, at (-0.700, 0.000)
  arch joint 3       hinges on its inner edge, at (0.238, 2.811)
  arch joint 5       slides
  arch joint 6       slides
  Caution: an arch that fails by sliding may give way under less than this.

Check the survey:
  right side springs from solid ground. Is a pier or the centre line missing?

Forces are for a width of 1.000 m. No margin of safety is applied,
and neither crushing nor the ground is checked.

At collapse: 2.026 times the proposed loads

                              :::*
                        .********S
                      ..*.S::::::::
                  .....*..:::::::
                :::..**....
               :::::**..
             :::::**:
            ..::::*:
            ....*O
          .....*
          ....*.
         ::::.*
         :::**:
         :::*:
  ......:::*::
  ........*...
  ........*...
  .......*....
  ......*.....
  .....**.....
  ....*.......
  ....*.......
  ...*........
  :::*::::::::
  :::*::::::::
  ::*:::::::::
  :**:::::::::
  :*::::::::::
  :*::::::::::
  *:::::::::::
  O:::::::::::

  * thrust line   O hinge   S slides   X comes apart   & more than one
