# Notes

## Rules that must always hold
1. The arch is said to stand only when a thrust line passes within every joint, and no joint exceeds its friction limit.
2. The arch is said not to stand only when there's no such line.
3. No such line pushes less than the least push or more than the greatest, and none carries more than the collapse load. The collapse load is never overstated, and a push or a load is said to have no limit only when it has none.
4. Each load is assigned to exactly one block, so no weight is lost or counted twice. That block is the one on top where the load stands. A spread load is cut at the blocks, and each piece goes to one block.
5. Outlines that cross each other or themselves are refused, and so are joints that cross.
6. Joints given out of order are refused.
7. The hinges that are listed and drawn are at the joints and edges where the arch gives way.
8. Each of these is warned of exactly once, and nothing else is:
   - An arch block whose two joints, each taken from its inner end to its outer, differ in direction by more than 30 degrees, either way.
   - A side with no beds, if the other side has some.
   - A pier whose top bed is more than 1 m below the lower end of its springing.
   - A pier whose top bed's inner end is set back from the springing's, if that bed is more than 1 mm below the springing's lower end.
   - A point load, existing or proposed, that stands exactly where the block on top changes, shoulders included.
9. A warning changes no verdict, figure, hinge, picture, refusal or exit code.
10. No place that a movable load is allowed has a smaller collapse factor than the one reported, so STANDS and "no multiple" are true of every place.
11. A movable load's factor and hinges are exactly those of the reported place.
12. A half survey, which is one with a `centre_line`, gets the same answer as the whole survey that it stands for, but for the wording of a reflection's warning. Every other rule here is about that whole survey.
13. Every pier is weighed and drawn with the same inner face, whether it's set back or stands proud. That rises plumb from its top bed to 1 mm below the springing's lower end, and then goes straight to the springing's inner end. From a top bed that's already so high, it goes straight there.
14. No load in a half survey is lost or counted twice, and a reflection never overlaps its own load.
15. Symmetric masonry, with loads shared symmetrically between its blocks, collapses symmetrically, wherever the origin lies.

## Other rules
- Only the joints in the survey can hinge or slide, and a line is tested only there. What lies between two joints is one rigid block, so list a pier's real bed joints.
- Each arch joint comes strictly after the one before on both outlines. Outlines that touch, repeat a point or run right to left are refused, and so is a joint that leaves the stone or crosses another.
- In a half survey, each outline goes on through its reflected points, and a last point that's exactly on the centre line is shared. The joints are reflected and numbered on. The last is the crown joint if both its ends are on the centre line, and otherwise a keystone spans the middle. With just one end there, it touches its own reflection, which is refused as out of order.
- A half survey's right pier is the reflection of its left. Beds in its `right_pier` are refused, but an empty list is allowed. So that nothing is guessed, a joint is refused if it names a point that's only in the reflected half.
- A half survey's existing loads are each put on the other side too, with the same name, and numbered after the entered ones in the same order. One on the right is reflected to the left. A point on the centre line, or a spread that's centred on it, is its own reflection and adds no number. Any other spread that crosses the line is refused by name, but one may end there. Proposed and movable loads aren't reflected.
- A pier's top bed is below the springing's outer end, and no higher than its inner end.
- If a pier is thicker than the arch, its outer face rises plumb from its top bed to a shoulder, level with the springing's outer end. Otherwise it slopes straight to that end.
- A pier's inner face is part of the inner outline, so the survey is refused if that face runs into other stone. That can happen if it's set back behind the whole of a springing that slopes down and outward.
- Fill and loads rest on the topmost block under them, over the arch and the shoulders. No rubble is counted and no load rests under an overhang or on a pier's battered back, and a load that reaches past the shoulders is refused.
- The fill's corners are rounded to the millimetre, alike on both sides, and a point that's in line on a block's back makes no corner. Weights aren't otherwise rounded.
- Rubble only weighs. It doesn't push sideways, and loads go straight down through it.
- Masonry that curls over its own back is refused, since a load there wouldn't rest on the outer outline.
- A point load that's exactly over a joint goes to the block on its right.
- All proposed loads grow together, in proportion, where they were entered.
- A movable point may stand at any whole millimetre of its range, ends included. A movable spread may cover any one stretch of it, from a whole millimetre to a later one. At each place it rests on the blocks exactly as an ordinary load would.
- Each movable load is tried alone, on top of the existing and proposed loads, and only it grows. Its worst place has the least factor before rounding. A tie goes to the leftmost point, or to the shortest stretch and then the leftmost, even at a factor of 0.
- A movable load's range is refused as a spread load's is, even if the arch falls.
- Each movable load has a paragraph, in the list's order, after the proposed loads' collapse and before any warnings. It says FALLS, and the exit code is 1, if the factor is below 1. There's no worst place if the arch falls today or with the proposed loads, or if no place has a collapse. "No loads are proposed" is left out if there's a movable load.
- A control character in a movable load's name is shown as a space. Those are U+0000 to U+001F, and U+007F to U+009F.
- The movable load with the least factor, or the first on a tie, takes over the sketch and adds a last panel to the drawing. Movable loads get no warnings, and aren't in `--details`.
- No margin of safety is applied. A thrust line may touch the edge of a joint, and a joint may be exactly at its friction limit.
- The collapse load is the whole added load at collapse, and not what's spare beyond the proposal. An arch that falls today has none, even if the proposed loads would steady it.
- At collapse, every joint that has to be at its limit is listed, so a symmetric arch may show five hinges. For an arch that falls, one of the ways that it can give is listed, where a joint that slides may also part. Today's list doesn't depend on what's proposed.
- Warnings form one paragraph, just before "Forces are for a width of", whether the arch stands or falls. With none, there's no paragraph. The order is arch blocks from left to right, the left pier, the right pier, existing loads, and then proposed loads. A side with no beds takes its pier's place, and a pier's set-back comes after its other warning.
- A warning numbers a load from 1 in its own list, counting spread loads too, and loads are warned of in that order. It names the two blocks as `--details` does, left first.
- A reflection's warning has its own number and blocks, but says to move the entered load 1 mm to the right, whichever side that's on.
- A spread load gets no warning. Nor does a point load at the far edge of the masonry.
- Pushes are rounded to the nearest 0.01 kN, and a negative one is inward. The collapse load and its factor are rounded down.
- Coordinates are within 10,000 m of the origin, and that includes the centre line and every reflection. The width, unit weights and friction are above 0 and at most 1,000, and forces and pressures are above 0 and at most 1,000,000.
- The drawing replaces a file of its name, unless that begins with `{` as a survey does. Then nothing is saved or printed, and the exit code is 2.
