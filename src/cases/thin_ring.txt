Today, the arch FALLS. One way that it can give:
  arch joint 1   hinges on its outer edge, at (-2.100, 0.000)
  arch joint 2   hinges on its inner edge, at (-1.932, 0.518)
  arch joint 7   hinges on its outer edge, at (0.000, 2.100)
  arch joint 11  hinges on its inner edge, at (1.732, 1.000)

With the proposed 1.00 kN, the arch FALLS. One way that it can give:
  arch joint 1   hinges on its outer edge, at (-2.100, 0.000)
  arch joint 2   hinges on its inner edge, at (-1.932, 0.518)
  arch joint 6   hinges on its outer edge, at (-0.544, 2.028)
  arch joint 11  hinges on its inner edge, at (1.732, 1.000)

Collapse load: none can be given, since the arch falls with nothing added.

Forces are for a width of 1.000 m. No margin of safety is applied,
and neither crushing nor the ground is checked.

Today: falls

                               .......O:::::::
                         ::::.........:::::::::.....
                    :::::::::                   ........:
                 ...:::::                           ...:::::
               .....                                     :::::
             .....                                         ::::.
           ::...                                             :....
         ::::                                                   ....
        ::::                                                     ....
       :::                                                         .O:
      ...                                                           :::
     ...                                                             :::
    ...                                                               :::
   ....                                                               ::..
   ::O                                                                 ...
   ::                                                                   ..
  :::                                                                   ...
  :::                                                                   ...
  O::                                                                   ...

  * thrust line   O hinge   S slides   X comes apart   & more than one
