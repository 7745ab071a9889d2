# Notes

## Open questions
- **Can a floor load lie over several blocks?** SPEC.md gives each load to exactly one block. A point load goes to one. A spread load is first cut where the blocks under it change, and each piece goes to one, since a whole floor on a single stone would be a different arch.
- **Does the rubble push sideways, or spread a load?** SPEC.md doesn't say. Here it only weighs, and loads go straight down through it. Earth that leans on a pier can't be entered.
- **Which load grows until the arch collapses?** All of the proposed loads together, in proportion. A floor that's full on one side only can be worse, and takes a survey of its own.
- **Is a margin of safety wanted?** SPEC.md gives none, so none is applied. A thrust line may touch the edge of a joint, a joint may be exactly at its friction limit, and stone never crushes.

## Rules that must always hold
1. The arch is said to stand only when a thrust line passes within every joint, and no joint exceeds its friction limit.
2. The arch is said not to stand only when there's no such line.
3. No such line pushes less than the least push or more than the greatest, and none carries more than the collapse load. The collapse load is never overstated.
4. Each load is assigned to exactly one block, so no weight is lost or counted twice.
5. Outlines that cross are refused.
6. Joints given out of order are refused.
