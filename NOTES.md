# Notes

## Open questions
- **Can a floor load lie over several blocks?** SPEC.md gives each load to exactly one block. A point load goes to one. A spread load is first cut where the blocks under it change, and each piece goes to one, since a whole floor on a single stone would be a different arch.
- **Does the rubble push sideways, or spread a load?** SPEC.md doesn't say. Here it only weighs, and loads go straight down through it. Earth that leans on a pier can't be entered.
- **Which load grows until the arch collapses?** All of the proposed loads together, in proportion. A floor that's full on one side only can be much worse, and takes a survey of its own. The example's arch stands under 20 kN/m² across the whole floor, and falls under the same on the left half. Should the command try each half too?
- **Is a margin of safety wanted?** SPEC.md gives none, so none is applied. A thrust line may touch the edge of a joint, a joint may be exactly at its friction limit, and stone never crushes.
- **Which block gets a point load that's exactly over a joint?** Here it's the one on the right, which may be the stronger choice. With friction 0.4, the example's arch carries 11.91 kN at x = 0.752, and 17.24 kN at its mirror image, x = 2.248. The worse of the two blocks could be taken instead.
- **Must a thrust line stay in the stone between the listed joints?** SPEC.md tests it at the joints, and so does the command. With only joints 1, 4, 9 and 12 of the example listed, no load is found to bring it down, where all twelve give 50.24 kN. A survey with so few joints could get a warning.
- **What shape is a pier above its top bed?** Here it rises plumb, which flatters a tapering pier that's entered by its foot alone. With the example's floor over the arch only, piers that taper from 0.7 m to 0.3 m give 32.80 kN, and 42.47 kN if only their feet are entered. The survey could require a bed near the springing.
- **Should rubble weigh on a pier's battered back, or under an overhang?** Here it doesn't, which leaves out about 22 kN on each of those tapering piers. That weight would usually steady them.

## Rules that must always hold
1. The arch is said to stand only when a thrust line passes within every joint, and no joint exceeds its friction limit.
2. The arch is said not to stand only when there's no such line.
3. No such line pushes less than the least push or more than the greatest, and none carries more than the collapse load. The collapse load is never overstated, and a push or a load is said to have no limit only when it has none.
4. Each load is assigned to exactly one block, so no weight is lost or counted twice. That block is the one on top where the load stands.
5. Outlines that cross each other or themselves are refused, and so are joints that cross.
6. Joints given out of order are refused.
7. The hinges that are listed and drawn are at the joints and edges where the arch gives way.

## Other rules
- Only the joints in the survey can hinge or slide, and a line is tested only there. What lies between two joints is one rigid block, so list a pier's real bed joints.
- Each arch joint comes strictly after the one before on both outlines. Outlines that touch, repeat a point or run right to left are refused, and so is a joint that leaves the stone or crosses another.
- A pier's top bed is below the springing's outer end, and no higher than its inner end.
- A pier that's thicker than the arch rises plumb from its top bed to a shoulder, level with the springing's outer end. A thinner one slopes straight to that end.
- Fill and loads rest on the topmost block under them, over the arch and the shoulders. Nothing rests under an overhang or on a pier's battered back, and a load that reaches past the shoulders is refused.
- Masonry that curls over its own back is refused, since a load there wouldn't rest on the outer outline.
- A point load that's exactly over a joint goes to the block on its right.
- The collapse load is the whole added load at collapse, and not what's spare beyond the proposal. An arch that falls today has none, even if the proposed loads would steady it.
- At collapse, every joint that has to be at its limit is listed, so a symmetric arch may show five hinges. For an arch that falls, one of the ways that it can give is listed, where a joint that slides may also part. Today's list doesn't depend on what's proposed.
- Pushes are rounded to the nearest 0.01 kN, and a negative one is inward. The collapse load and its factor are rounded down.
- Coordinates are within 10,000 m of the origin. The width, unit weights and friction are above 0 and at most 1,000, and forces and pressures are above 0 and at most 1,000,000.
- The drawing replaces a file of its name, unless that begins with `{` as a survey does. Then nothing is saved or printed, and the exit code is 2.
