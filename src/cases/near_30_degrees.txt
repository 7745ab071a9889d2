Today, the arch STANDS.
  Least outward push:    5.77 kN
  Greatest outward push: 543.09 kN

No loads are proposed, so there is no collapse load.

Check the survey:
  arch block 2 turns by more than 30 degrees. Is a joint missing?

Forces are for a width of 1.000 m. No margin of safety is applied,
and neither crushing nor the ground is checked.

Today: stands

                                   ::***..
                           ::::::****:..****......
                    :::::::::****:::::......****.........
             :::::::::::::***:::::::::..........***.............
     :::::::::::::::::****::::::::::::.............****.................
  *************************************************************************
    :::::::::::****:::::::::::::             .............***............
    ::::::::****:::::::::                           .........****........
     ::::***:::::                                          ......***....
       **:                                                         .**

  * thrust line   O hinge   S slides   X comes apart   & more than one
