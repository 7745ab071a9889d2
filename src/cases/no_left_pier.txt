Today, the arch STANDS.
  Least outward push:    9.00 kN
  Greatest outward push: 15.18 kN

With the proposed 10.00 kN, the arch STANDS.
  Least outward push:    13.10 kN
  Greatest outward push: 16.65 kN

Collapse load: 18.96 kN, which is 1.896 times the proposed loads.
  arch joint 3        hinges on its inner edge, at (0.238, 2.811)
  arch joint 6        hinges on its outer edge, at (1.244, 3.782)
  arch joint 9        hinges on its inner edge, at (2.482, 3.134)
  right pier joint 1  hinges on its outer edge, at (3.700, 0.000)

Check the survey:
  left side springs from solid ground. Is a pier or the centre line missing?
  right pier has no bed within 1 m of the springing. Is one missing?

Forces are for a width of 1.000 m. No margin of safety is applied,
and neither crushing nor the ground is checked.

At collapse: 1.896 times the proposed loads

                        **O****....:::
                  .*****:::....*****::::::..
               ..**::::::::.......::****::.....
            .....*..:::::::         ::::***......:
          :::..**....                    ..**...::::
        :::::**...                           *O:::::::
       ::::::*:                                **::::::.
      .::::**                                    **.....
     .....*O                                       *.....
    .....*                                          **....
   .....*                                            .*.:::
   :::.*.                                            ::*:::
   :::**                                              ::*::
  :::*::                                              ::**::
  :::*::                                              ....*.......
                                                      ....*.......
                                                      .....*......
                                                      .....*......
                                                      ......*.....
                                                      ......*.....
                                                      ......*.....
                                                      .......*....
                                                      .......*....
                                                      ........*...
                                                      .........*..
                                                      .........*..
                                                      ..........*.
                                                      ..........*.
                                                      ...........*
                                                      ...........*
                                                      ...........O

  * thrust line   O hinge   S slides   X comes apart   & more than one
