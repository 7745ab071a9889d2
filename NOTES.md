# Notes

## Rules that must always hold
1. The arch is said to stand only when a thrust line passes within every joint, and no joint exceeds its friction limit. It's said to fall only when there's no such line.
2. No such line pushes less than the least push or more than the greatest, and none carries more than the collapse load. The collapse load is never overstated, and a push or a load is said to have no limit only when it has none.
3. Each load is assigned to exactly one block, the one on top where it stands, so no weight is lost or counted twice. A spread load is cut at the blocks, and each piece goes to one block.
4. Outlines that cross or touch each other or themselves are refused, and so are joints that cross or leave the stone.
5. Joints given out of order are refused. Each arch joint comes strictly after the one before on both outlines, which run from left to right.
6. The hinges that are listed and drawn are at the joints and edges where the arch gives way.
7. Each of the five signs under Warnings in README.md is warned of exactly once, and nothing else is. A warning changes no verdict, figure, hinge, picture, refusal or exit code.
8. No place that a movable load is allowed has a smaller collapse factor than the one reported, so STANDS and "no multiple" are true of every place. The factor and hinges are exactly those of an ordinary load at the reported place.
9. A half survey gets the same answer as the whole survey that it stands for, but for the wording of a reflection's warning. None of its loads is lost or counted twice, and a reflection never overlaps its own load. Every other rule here is about that whole survey.
10. Every pier is weighed and drawn with the same inner face, whether it's set back or stands proud. That rises plumb from its top bed to 1 mm below the springing's lower end, and then goes straight to the springing's inner end. From a top bed that's already so high, it goes straight there.
11. Symmetric masonry, with loads shared symmetrically between its blocks, collapses symmetrically, wherever the origin lies.

## Other rules
### Stone, fill and loads
- A pier's top bed is below the springing's outer end, and no higher than its inner end.
- If a pier is thicker than the arch, its outer face rises plumb from its top bed to a shoulder, level with the springing's outer end. Otherwise it slopes straight to that end.
- A pier's inner face is part of the inner outline, so the survey is refused if that face runs into other stone. That can happen if it's set back behind the whole of a springing that slopes down and outward.
- Fill and loads rest only on the arch and the shoulders, never under an overhang or on a pier's battered back. A load or a movable load's range that reaches past the shoulders is refused, even if the arch falls.
- The fill's corners are rounded to the millimetre, alike on both sides, and a point that's in line on a block's back makes no corner. Weights aren't otherwise rounded.

### Half surveys
- A last joint with just one end on the centre line touches its own reflection, and is refused as out of order.
- A joint is refused if it names a point that's only in the reflected half.
- An empty `right_pier` is allowed.
- An existing load may be entered on either side. Its reflection's warning has its own number and blocks, and says to move the entered load 1 mm to the right, whichever side that's on.

### The report
- A thrust line may touch the edge of a joint, and a joint may be exactly at its friction limit.
- An arch that falls today has no collapse load, even if the proposed loads would steady it.
- For an arch that falls, just one of the ways that it can give is listed, where a joint that slides may also part. Today's list doesn't depend on what's proposed.
- Pushes are rounded to the nearest 0.01 kN, and a negative one is inward.
- The movable loads' paragraphs follow the proposed loads' collapse, in the list's order. "No loads are proposed" is left out if there's a movable load.
- Movable loads and their places are compared by their factors before rounding, and a tie between places is broken the same way at a factor of 0. Of loads that tie for the least factor, the first is pictured.
- A control character in a movable load's name is shown as a space. Those are U+0000 to U+001F, and U+007F to U+009F.
- Warnings form one paragraph, just before "Forces are for a width of". With none, there's no paragraph.
- Loads are warned of in their list's order, and a warning names the left block first. A point load at the far edge of the masonry gets none.
- The drawing replaces a file of its name, unless that begins with `{` as a survey does. Then nothing is saved or printed, and the exit code is 2.
