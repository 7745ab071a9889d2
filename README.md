# Abbey Arch Thrust Lines

`thrust` tells a surveyor whether an old stone arch can take new loads, such as guest rooms that are built over a passage.

An arch stands if its weight can pass down to the ground along a *thrust line*, a path of compression that stays within every joint and makes none of them slide. The program searches for such lines through the arch and its piers. It reports how hard the arch pushes outward, today and under the proposed loads, and the load at which it would collapse, with a picture of where it would hinge. It can also find the worst place for a load that moves.

Read [Limits](#limits) before you rely on an answer.

## Running it
From the project's folder, build the program and give it a survey:

    stet build -o tmp/thrust
    tmp/thrust examples/passage.json

That survey is of a passage 3 m across, with a floor and a partition proposed above it. The program prints:

    Today, the arch STANDS.
      Least outward push:    9.00 kN
      Greatest outward push: 14.93 kN

    With the proposed 19.20 kN, the arch STANDS.
      Least outward push:    13.72 kN
      Greatest outward push: 17.72 kN

    Collapse load: 50.24 kN, which is 2.616 times the proposed loads.
      arch joint 3        hinges on its inner edge, at (0.238, 2.811)
      arch joint 6        hinges on its outer edge, at (1.244, 3.782)
      arch joint 10       hinges on its inner edge, at (2.762, 2.811)
      right pier joint 1  hinges on its outer edge, at (3.700, 0.000)

    Forces are for a width of 1.000 m. No margin of safety is applied,
    and neither crushing nor the ground is checked.

    At collapse: 2.616 times the proposed loads

                                  :**O*****..::::
                            .:*****::......*****:::::..
                          ...*:::::::.......::::****.....
                      .....**.:::::::         :::::***......:
                    :::..**....                     ..**..::::
                   :::::**..                           .**::::::
                 ::::::*:                                **::::::.
                ..::::*:                                   **:.....
                ....*O                                       O*....
              .....*                                          **.....
              .....*                                           .*.:::
             ::::.*                                             :*::::
             :::**:                                             :**:::
             :::*:                                              :::*::
      ......:::*::                                               ...*........
      ........*...                                               ...*........
      ........*...                                               ....*.......
      .......*....                                               ....*.......
      .......*....                                               .....*......
      ......*.....                                               ......*.....
      .....*......                                               .......*....
      ....*.......                                               .......*....
      ....*.......                                               ::::::::*:::
      ::::*:::::::                                               ::::::::*:::
      :::*::::::::                                               :::::::::*::
      :::*::::::::                                               :::::::::*::
      ::**::::::::                                               :::::::::**:
      ::*:::::::::                                               ::::::::::*:
      ::*:::::::::                                               ::::::::::*:
      :*::::::::::                                               ::::::::::*:
      :*::::::::::                                               :::::::::::O

      * thrust line   O hinge   S slides   X comes apart   & more than one

Many thrust lines may fit, so the outward push is given as a range. The collapse load is what the proposed loads would come to, if they all grew in proportion until the arch gave way. Here the arch would hinge at the four joints that are marked `O`.

To list each block's loads and each line's path as well, and to save a scale drawing, run:

    tmp/thrust examples/passage.json --details --drawing tmp/passage.svg

The drawing is never saved over a survey. To read the survey from standard input, give `-` as its name.

| Exit code | What it means |
|-|-|
| 0 | The arch stands today, with the proposed loads, and with each movable load at its worst place. |
| 1 | The arch falls in at least one of those cases. |
| 2 | The survey was refused, and a message says why. |
| 3 | The output couldn't be written. |

## The survey
A survey is a JSON file, like [examples/passage.json](examples/passage.json). Lengths are in metres, with x to the right and y up. A number has at most three decimal places. The first five fields are required.

A *springing* is the joint at either end of the arch, and a *bed* is a level joint in a pier. A *shoulder* is the top of a pier, where that reaches out behind the arch.

| Field | What it holds |
|-|-|
| `width` | This is how much of the passage's length is analysed. Every force is for this width. |
| `stone` | This gives the stone's `unit_weight` in kN/m³, and the joints' coefficient of `friction`. |
| `inner`, `outer` | These are the arch's outlines, as `[x, y]` points from the left springing to the right. |
| `joints` | These run from left to right, and include both springings. `[2, 3]` joins the inner outline's second point to the outer's third. List every real joint, since only those listed can give way. |
| `left_pier`, `right_pier` | These list a pier's beds from its foot up, each with its `level`, and the x of its `inner` and `outer` ends. With no pier, that side springs from solid ground. |
| `fill` | This gives the `level` of the rubble's top, and its `unit_weight`. |
| `proposed_loads` | Each load has a `name` and a `kind`. A `"point"` has an `x` and a `force` in kN. A `"spread"` runs `from` one x `to` another, with a `pressure` in kN/m². |
| `existing_loads` | These are written the same way, for what's there today. They don't grow toward collapse. |
| `movable_loads` | Each load has a `name`, a `kind` and a range, `from` one x `to` a greater one, over the masonry. A `"point"` has a `force`, and a `"spread"` has a `pressure`. |
| `centre_line` | This is the x of a symmetric arch's upright axis. With it, the survey gives only the left half. |

A pier's inner face rises plumb from its top bed to 1 mm below the springing's lower end, and then goes straight to the springing's inner end.

Each load rests on the block that's on top where it stands. A spread load is cut at the blocks, and each piece goes to one block.

## Half a symmetric arch
If an arch was measured on one side, give its `centre_line` and its left half. This gets the same answer as the example:

    {
      "width": 1,
      "stone": { "unit_weight": 22, "friction": 0.6 },
      "centre_line": 1.5,
      "inner": [[0, 2], [0.061, 2.423], [0.238, 2.811], [0.518, 3.134], [0.877, 3.364], [1.287, 3.485]],
      "outer": [[-0.3, 2], [-0.227, 2.507], [-0.014, 2.973], [0.321, 3.36], [0.752, 3.637], [1.244, 3.782]],
      "joints": [[1, 1], [2, 2], [3, 3], [4, 4], [5, 5], [6, 6]],
      "left_pier": [
        { "level": 0, "inner": 0, "outer": -0.7 },
        { "level": 1, "inner": 0, "outer": -0.7 }
      ],
      "fill": { "level": 4, "unit_weight": 18 },
      "proposed_loads": [
        { "kind": "spread", "name": "guest room floor", "from": -0.7, "to": 3.7, "pressure": 3 },
        { "kind": "point", "name": "partition", "x": 0.9, "force": 6 }
      ]
    }

- `inner` and `outer` run from the left springing toward the crown, and go on through their reflections. A last point on the centre line is the crown of both halves.
- `joints` are reflected and numbered on. A last joint that lies along the centre line is the crown joint. Otherwise a keystone spans the middle, as it does here.
- The right pier is the reflection of `left_pier`, and beds in `right_pier` are refused.

**Existing loads are reflected. Proposed and movable loads are not,** and may be anywhere over the whole arch. The fill covers both sides, as usual.

An existing load is also put on the other side, with the same name and force or pressure. The reflections are numbered after the entered loads, in the same order. **A load that's its own reflection counts once,** and adds no number. That's a point on the centre line, or a spread that's centred on it. Any other existing spread may end at the line, but is refused by name if it crosses it.

The report, warnings, tables and pictures show the whole arch. The limits and refusals of any survey apply to that whole, so a message may name a reflected point or joint. The report differs from the whole's only in that a reflection's warning names the load that you entered:

    existing load 2 is between arch block 7 and arch block 8. It reflects load 1: try that 1 mm to the right.

## Movable loads
Guests and furniture move. Add this field to the example's survey, with a comma after the one before it:

    "movable_loads": [
      { "kind": "spread", "name": "guests", "from": -0.7, "to": 3.7, "pressure": 2 },
      { "kind": "point", "name": "bath", "from": -0.7, "to": 3.7, "force": 5 }
    ]

Each gets a paragraph, which goes on to list the joints that give way:

    Movable load 1 (guests) is worst from x = 0.238 to 2.147, where the arch STANDS.
      Collapse load: 8.39 kN/m², which is 4.197 times the load.

    Movable load 2 (bath) is worst at x = 1.244, where the arch STANDS.
      Collapse load: 8.01 kN, which is 1.602 times the load.

A point may stand at any whole millimetre of its range, and a spread may cover any stretch of it, from one whole millimetre to a later one. It goes on top of the existing and proposed loads, and only it grows. The worst place has the least collapse factor, and the arch FALLS if that's below 1. A tie goes to the leftmost point, or to the shortest stretch and then the leftmost. There's no worst place if the arch falls without the load, or if no multiple of it makes the arch hinge or slide.

The load with the least factor is shown in the sketch, and in a last panel of the drawing. Movable loads get no warnings, and aren't in `--details`.

## Warnings
A survey can make the arch look stronger than it is. The report warns of five signs of that, whether the arch stands or falls:

    Check the survey:
      arch block 2 turns by more than 30 degrees. Is a joint missing?
      left pier has no bed within 1 m of the springing. Is one missing?
      left pier is set back. List a bed 1 mm under the springing.
      right side springs from solid ground. Is a pier or the centre line missing?
      proposed load 1 is between arch block 7 and arch block 8. Try it 1 mm to the left.

1. **An arch block's two joints differ in direction by more than 30 degrees,** either way. Each joint is taken from its inner end to its outer. Only listed joints can give way, so a missing one can hide a collapse.
2. **A pier's top bed is more than 1 m below the lower end of its springing.** A pier rises plumb from that bed, which flatters one that tapers.
3. **The inner end of a pier's top bed is set back from the springing's,** and that bed is more than 1 mm below the springing's lower end. The springing bears even where it overhangs.
4. **One side has no beds, and the other side has some.** It's taken for solid ground, which flatters the arch if a pier or the `centre_line` was forgotten.
5. **A point load, existing or proposed, stands exactly where the block on top changes,** shoulders included. It goes to the block on its right, which may be the stronger. Loads are numbered from 1 in their own list, counting spread loads too, and blocks are named as in `--details`.

A warning changes no verdict, figure or exit code.

## Limits
### What the program assumes
- **No margin of safety is applied.**
- The blocks are rigid, and their joints take no tension. Stone never crushes, and the ground never gives.
- **STANDS can rest on a push that only the ground supplies.** A level row of blocks is said to stand, but friction holds it up only so long as the ground squeezes it.
- If a collapse involves sliding, the real one may come sooner, and the report says so.
- A pier rises plumb from its top bed, which flatters one that tapers. If yours does, list a bed just under the springing.
- **The whole springing bears, which flatters one that overhangs its pier.** Listing a bed 1 mm under the springing keeps the line within the pier there.
- Rubble only weighs: it doesn't push sideways or spread a load. None is counted on a pier's battered back or under an overhang.

### Which loads are tried
- **A point load is shared by the whole `width`, so a long width flatters a bath or a post.** A movable 10 kN brings the example down, but is said to stand if the width is 10 m.
- **Proposed loads may stand only if they're built together.** The example carries 40 kN at each of x = 0.6 and 2.4, but falls under the first alone. So try each stage of the work as its own survey.
- The proposed loads all grow together where they were entered. A floor that's full on one side can be worse, so try it as a movable load.
- **Only one movable load is tried at a time, on one unbroken stretch.** The guests and the bath together, or guests in two separate places, can be worse than anything that's reported.

### What the report leaves out
- The printed pushes leave out the movable loads, so the arch may push harder than the greatest that's printed.
- The sketch shows a movable load's collapse even when the proposed loads' is nearer. Compare the factors in the text.
- **The report doesn't say that a survey was a half, so a one-sided existing load is reflected in silence.** If today's loads aren't symmetric, survey the whole arch.
- A post on a half's crown joint is told to go 1 mm to the left, as it is in a whole survey. But an existing point that's moved off the centre line gains a reflection, so try moving it in a whole survey.
- The program can't see what wasn't measured, so **a survey with no warning may still lack a joint.** Nothing warns when both piers are left out, or a pier's foot. Nor does anything warn of a forgotten `centre_line` on a half with no pier.

### Sizes and time
- Coordinates must be within 10,000 m of the origin, and that includes the centre line and every reflection.
- The width, unit weights and friction must be above 0 and at most 1,000. Forces and pressures must be above 0 and at most 1,000,000.
- If the loads total more than 2.8 × 10¹⁸ kN, the survey isn't refused, but the program may stop with exit code 101 and no verdict.
- One movable load of each kind takes a second or two on a typical arch of 50 blocks, and about a minute on 500.

## What's proved, and what's tested
What's *proved* has been shown by the compiler to hold for every survey. What's *only tested* has been tried on examples and on generated arches. To check it all, run `stet prove --thorough`, and then `stet test --thorough --scripts`.

A *safe line* passes within every joint in the survey, and exceeds no joint's friction limit. Between joints, it may leave the stone. For a half survey, "the survey" means the whole one that it stands for.

All of this rests on the shapes that the program gives the piers, and the weights that it works out for the stone and the fill. Those are only tested, and so are reading the survey and printing the answers.

**Checked on every run.** The search offers evidence with each answer, and the program stops with no verdict if the evidence is wrong. The check uses exact arithmetic, and it's proved that answers which pass mean that:
- If the arch is found to stand, there's a safe line, and it pulls on no joint. If it's found to fall, there's none.
- No safe line pushes less than the least push found, or more than the greatest. A push has "no limit" only if safe lines go beyond any bound.
- Safe lines carry the collapse load and every smaller multiple of the proposed loads, and none carries more. If no multiple is said to make the arch hinge or slide, safe lines carry every multiple.
- At collapse, each listed joint is at the listed limit on every safe line that carries that load, and no limit that all those lines reach is left out. A joint that comes apart stands for all of its limits.
- For an arch that falls, every line breaks one of the listed limits, so those joints are enough to bring it down. None is listed needlessly: with any one left out, the rest wouldn't be enough.
- A movable load's worst place is one that it's allowed. No allowed place has a smaller collapse factor, and none with the same factor should have won the tie. The factor and the listed joints are those of an ordinary load there, on top of the existing and proposed loads.
- If the arch is found to stand under a movable load, a safe line carries it at every place, and if it's found to fall, there's a place with none. If no multiple is found to bring a collapse, safe lines carry every multiple at every place. The arch is found to fall without the load just when it falls today or with the proposed loads.
- The exit code for a survey is 0 only if it has a safe line today, with the proposed loads, and with each movable load at each of its places, and 1 only if it hasn't.

The program also checks that no stone is above the surface that it rests loads on, and refuses the survey if any is. That check is proved to miss nothing, and each part of that surface is proved to belong to the block that gets the loads there.

**Proved.** These things hold for every survey:
- A half survey that's accepted is analysed as its whole: what was entered, and the exact reflections of its outlines, joints, pier and existing loads, with nothing else changed. A load that's its own reflection counts once, and each reflection is traced to an entered load that it reflects and doesn't overlap. Its joints are symmetric about the centre line. A half that lists beds in `right_pier` is refused. A survey with no `centre_line` is analysed as it was entered.
- The joints that are analysed are exactly those in the survey, on the arch and the piers, in order and with their own numbers.
- On any thrust line, the forces at a block's two joints balance its stone, fill and loads, each counted once.
- The blocks' shares of the existing and proposed loads add up to exactly what was entered. A point load goes whole to one block, and acts at its own x. Each piece of a spread load goes to the block on top there, and acts at exactly the piece's middle.
- Joints out of order along the arch, or up a pier, are refused.
- In an accepted survey, piers included, the inner and outer outlines have no point in common, and neither crosses or touches itself. A joint meets the outlines only at its own ends, and another joint only at a shared inner end.
- The collapse load and its factor are rounded down. Putting them in the printed units is only tested.
- Exactly one warning is found for each rule under Warnings that a block, side or load meets, and there are no others. They're in order: arch blocks from left to right, the left side, the right side, existing loads, and then proposed loads. A pier's set-back comes after its other warning. Finding them never crashes the program.

**Only tested.** These things have tests, but no proof:
- That a sound survey is accepted, that the search always finds an answer, and the other refusals.
- That a half survey is accepted or refused as its whole would be. On generated symmetric arches, the two give the same report, tables and pictures, or the same refusal, but for the advice on a reflection.
- Telling a survey from a file that the drawing may replace.
- Reading the JSON, the piers' shapes between their beds and the springing, and how far across the shoulders fill and loads may rest.
- The weights of stone and fill, and where they act. These are compared with hand calculations, and with a sum over millimetre columns on generated arches and piers. Those piers may be flush with the springing, set back or proud.
- That a symmetric arch collapses symmetrically. On generated ones, at any origin, opposite blocks have to balance exactly about the axis, and each listed joint needs its opposite.
- That a joint which leaves the stone is refused, so that no blocks overlap.
- The printed report and the drawings. On generated arches and piers, their verdicts, figures, blocks and hinges are read back and looked up in the survey, and the listed joints have to form a mechanism.
- Printing the movable loads' paragraphs, and choosing and drawing the one that's pictured.
- Printing the warnings, and the names of the blocks in them. On generated arches and piers, the paragraph is compared with one that's worked out from the survey alone. On generated halves, each piece of advice is followed, and has to move the load that it warns of.

The tests also compare with the known least thickness of a semicircular arch, and with a search of all four-hinge mechanisms by virtual work. On arches a few centimetres across, the worst place is compared with writing a survey for every place.
