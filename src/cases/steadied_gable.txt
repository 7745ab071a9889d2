Today, the arch FALLS. One way that it can give:
  arch joint 2  hinges on its outer edge, at (2.000, 3.000)
  arch joint 2  slides
  arch joint 3  hinges on its inner edge, at (4.000, 0.000)
  arch joint 3  slides

With the proposed 40.00 kN, the arch STANDS.
  Least outward push:    12.22 kN
  Greatest outward push: 14.00 kN

Collapse load: none can be given, since the arch falls with nothing added.

Check the survey:
  arch block 1 turns by more than 30 degrees. Is a joint missing?
  arch block 2 turns by more than 30 degrees. Is a joint missing?

Forces are for a width of 1.000 m. No margin of safety is applied,
and neither crushing nor the ground is checked.

Today: falls

                                     :O.
                                   :::....
                                 :::::......
                               :::::::S.......
                             :::::::::..........
                           :::::::::::............
                         :::::::::::::..............
                       ::::::::::::::   ..............
                     ::::::::::::::       ..............
                    :::::::::::::           .............
                  :::::::::::::               .............
                :::::::::::::                   .............
              :::::::::::::                       .............
            ::::::::::::::                         ..............
          ::::::::::::::                             ..............
        ::::::::::::::                                 ..............
      ::::::::::::::                                     ..............
    ::::::::::::::                                         ..............
  ::::::::::::::                                             .O.....S......

  * thrust line   O hinge   S slides   X comes apart   & more than one
