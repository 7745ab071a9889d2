# Reviews

## 2027-01-08, at b9c2683
One bug was found. "The example" is examples/passage.json, and "the half" is the half survey in README.md.

### Bug: a pier's inner face doesn't rise plumb, so an arch that falls is said to stand
**Input.** Take the example, and set each pier's inner face 0.1 m back from the springing. That's `"inner": -0.1` in both beds of `left_pier`, and `"inner": 3.1` in both of `right_pier`. Make the partition's `force` 15.5.

**The right answer.** With the proposed 28.70 kN, the arch FALLS, with a factor of 0.972 and exit code 1. README.md says that "a pier rises plumb from its top bed", and NOTES.md says so of any that's thicker than the arch, as these are. So each pier's top block is 0.6 m by 1 m, and weighs 13.20 kN. An independent calculation gives that factor. So does the program, if a third bed like the others is listed at level 1.999.

**What the program did.** It says that the arch STANDS, with a collapse load of 29.19 kN, a factor of 1.017 and exit code 0. There's no warning. `--details` gives each top block 14.30 kN, and the drawing shows its inner face leaning from the top bed to the springing.

It errs the other way where a pier stands proud of the springing. With `inner` at 0.2 and 2.8, and a partition of 24 kN, the top blocks should weigh 19.80 kN and the arch should stand, at 1.024. The program gives 17.60 kN, and FALLS at 0.957.

### For the owner to decide
Each of these follows the rules as they're written, but could hurt a user.

1. **In a half survey, "Try it 1 mm to the left" can hide the weaker side.** Give the half a friction of 0.4, an existing 6 kN at x = 0.752, and just 10 kN proposed, at 2.1. It stands at 1.555, and both the load and its reflection get that advice. Enter 0.751, and both warnings go, with the factor still 1.555. But the reflection has moved right. Entering 0.753 moves it left, and the arch FALLS at 0.789. Should a reflection get its own advice?
2. **A one-sided existing load is reflected without a word in the report.** An existing 12 kN at x = 0.3 gives a collapse load of 45.63 kN in the example, and 75.83 kN in the half. README.md explains this, but the report never says that only half was surveyed. Should it?
3. **An existing point load on the centre line counts twice, with no warning.** With 6 kN at x = 1.5, the example stands at 1.749 and the half FALLS at 0.882.
4. **A half whose `centre_line` was forgotten passes as a whole arch,** with its crown against solid ground. With just 20 kN proposed, at x = 0.9, the half FALLS at 0.948. Without `centre_line`, it STANDS at 2.026 with no warning, though the sketch shows half an arch.
5. **STANDS can rest on a push that nothing supplies.** Three 1 m by 0.3 m blocks in a level row, with upright joints and no piers, stand under 1,000 kN, and "no multiple" brings them down. Friction alone holds them up, so long as the ground squeezes them. The caution on sliding isn't printed, since there's no collapse.

Earlier tickets accepted these two gaps:
- A pier that tapers above a bed within 1 m of the springing is flattered, with no warning. With just a floor from x = 0 to 3, the half gives 74.30 kN, but 59.88 kN if its piers' last metre is entered as tapering to 0.3 m.
- Movable loads are tried one at a time. On the example, two 5 kN baths each stand at 1.602, and together at x = 1.245 they bring it down.

### What else was tried, with no bug found
- **1,200 generated half surveys:** round, segmental, horseshoe, pointed, elliptical and flat, some rough or 9 km from the origin, with piers flush on the inside. Each matched its whole in the report, tables, drawing and exit code. An independent model agreed on the weights, verdicts, pushes and factors of 1,197. In the other three, a block's fill differed by under 0.03 kN, which rounding to the millimetre allows.
- **12,000 scribbles on a coarse grid,** for ties and edge cases, with movable loads. 2,418 were accepted, and none panicked.
- **Odd surveys:** a centre line on, inside and far from the last joint, a right half, a whole with a centre line, empty lists, misspelt and repeated fields, a file cut short, doubled or nested, and markup and control characters in names.
- **Files:** a drawing aimed at the survey by name and through links, at a folder and at a pipe; a full disk for the report; and the program piped into itself.
- **Time:** 600 arches of up to 45 blocks, with a movable load of each kind, each took under 3 s. 500 blocks took 61 s, as README.md says. With no movable load, 10,000 blocks, outlines of 20,000 points and 100,000 loads each took under 6 s.

## 2027-01-08, a second review, at 0fb0f35
One new bug was found. It's the lesser of the two, since it changed no verdict or collapse load. The pier's bug above is still there.

### Bug: a symmetric arch loses hinges on one side, and its ties go to the right
**Input.** Take the example, with a `width` of 1.25 and a stone `unit_weight` of 22.5. Remove the partition, so that the arch and its loads are exactly symmetric. Add the guests and the bath from README.md.

**The right answer.** The floor's collapse has six hinges: both piers' feet, and arch joints 3, 6, 7 and 10. NOTES.md says that "every joint that has to be at its limit is listed". The guests are worst from x = 0.238 to 2.147, and the bath at 1.244, since each ties with its reflection and "a tie goes to the leftmost". An independent calculation in exact fractions gives the six hinges and both ties. So does the program, if 1.5 is taken from every x.

**What the program did.** It lists and draws four hinges, leaving out arch joint 7 and the right pier's foot. It puts the guests from 0.853 to 2.762, and the bath at 1.756. So all three collapses tip the left pier, and the report never names the right one, which is just as weak. With a width of 1.35, it names only the right pier. The half does the same at 1.25.

Hinges were lost in 75 of 155 tries, with widths from 0.5 to 2 in steps of 0.05, and unit weights from 20.5 to 24.5 in steps of 1. None was lost in the tries with a width of 1 or a unit weight of 22.

### For the owner to decide
Each of these follows the rules as they're written, but could hurt a user. None gets a warning.

1. **A point load is shared by the whole `width`, however long.** On the example, a movable 10 kN over the whole back FALLS at 0.801. With a width of 10, it STANDS at 11.567. A surveyor could well enter the passage's full length, and README.md doesn't say that this flatters a bath or a post.
2. **A pier that's forgotten, or entered without its foot, is taken for solid ground.** With just 20 kN proposed, at x = 0.9, the example FALLS at 0.948. Leave out `right_pier`, or both beds at level 0, and it STANDS at 1.520. Only the pictures and tables show it. Should the report say what each side stands on?
3. **Proposed loads may stand only if they're built together.** With just 40 kN at each of x = 0.6 and 2.4, the example STANDS at 1.747. The first alone FALLS at 0.610.
4. **The report's pushes leave out the movable loads.** With a movable 8 kN/m² over its whole back, the example STANDS, and the greatest push that's printed is 17.72 kN. With that floor full, even the least push is 19.75 kN, and the greatest is 22.56 kN.
5. **The sketch can show the safest collapse.** With just 18.9 kN proposed, at x = 0.9, the example stands at 1.003. Add a movable 1 kN from 2.3 to 2.6, and the only sketch is "At collapse: 25.044 times movable load 1", with the other pier tipping.

### What else was tried, with no bug found
- **2,000 generated whole surveys, in shapes that the last review left out:** uneven springings, stepped and level backs, tapering rings, gables, corbels and sloping flat arches, on unequal, battered or missing piers. 53 were rightly refused, for a bed with no width. On the rest, an independent model in exact fractions agreed on the weights, verdicts, pushes and factors. Each worst place gave the same factor as an ordinary load, every percentage in `--details` was from 0 to 100, and every drawing parsed as XML. No drawing was looked at as a picture.
- **Rounding the fill's corners to the millimetre.** 18 of those surveys agreed only once the model did that too. Over 168 levels of the example's fill, it overstated a collapse load by under 0.01%.
- **Time:** 2,100 more of those arches, of up to 50 blocks and 24 pier beds, with a movable load of each kind. None panicked or took over 5 s.
- **Odd numbers:** exponents, trailing zeros, a fourth decimal place, -0, a number in quotes, ones that overflow 64 bits, and a point with three coordinates. Each was read rightly or refused.
