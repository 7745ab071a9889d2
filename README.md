# Abbey Arch Thrust Lines

`thrust` finds whether a line of compression fits inside a stone arch and its piers. It reports the least and greatest outward push, today and under proposed loads, and the load at which the arch would collapse, with a drawing of the hinges.

    stet build -o tmp/thrust
    tmp/thrust examples/passage.json
    tmp/thrust examples/passage.json --details --drawing tmp/passage.svg

It prints this, and then a sketch of the arch:

    Today, the arch STANDS.
      Least outward push:    9.00 kN
      Greatest outward push: 14.93 kN

    With the proposed 19.20 kN, the arch STANDS.
      Least outward push:    13.72 kN
      Greatest outward push: 17.72 kN

    Collapse load: 50.24 kN, which is 2.616 times the proposed loads.
      arch joint 3        hinges on its inner edge, at (0.238, 2.811)
      arch joint 6        hinges on its outer edge, at (1.244, 3.782)
      arch joint 10       hinges on its inner edge, at (2.762, 2.811)
      right pier joint 1  hinges on its outer edge, at (3.700, 0.000)

`--details` adds each block's loads and each line's path, and `--drawing` saves a scale drawing. The exit code is 0 if the arch stands both today and with the proposed loads, 1 if it doesn't, 2 if the survey is refused, and 3 if the output can't be written.

The blocks are rigid, and their joints take no tension. Stone never crushes, the ground never gives, and **no margin of safety is applied**. If a collapse involves sliding, the real one may come sooner, and the report says so.

## The survey
A survey is a JSON file, like [examples/passage.json](examples/passage.json). Lengths are in metres, with x to the right and y up. A number has at most three decimal places. The first five fields are required.

| Field | What it holds |
|-|-|
| `width` | How much of the passage's length is analysed. Every force is for this width. |
| `stone` | Its `unit_weight` in kN/m³, and the joints' coefficient of `friction`. |
| `inner`, `outer` | The arch's outlines, as `[x, y]` points from the left springing to the right. |
| `joints` | From left to right, including both springings. `[2, 3]` joins the inner outline's second point to the outer's third. |
| `left_pier`, `right_pier` | The pier's bed joints from its foot up, each with its `level`, and the x of its `inner` and `outer` ends. With no pier, that side springs from solid ground. |
| `fill` | The `level` of the rubble's top, and its `unit_weight`. |
| `proposed_loads` | Loads, each with a `name` and a `kind`. A `"point"` has an `x` and a `force` in kN. A `"spread"` runs `from` one x `to` another, with a `pressure` in kN/m². |
| `existing_loads` | The same, for what's there today. These don't grow toward collapse. |

## What's proved, and what's tested
A *safe line* passes within every joint, and exceeds no joint's friction limit.

**Checked on every run.** The search offers evidence with each answer, and the program panics if the evidence is wrong. The check uses exact arithmetic. Given the joints and the weight to the left of each, it's proved that an answer which passes means that:
- If the arch is found to stand, there's a safe line, and it pulls on no joint. If it's found to fall, there's none.
- No safe line pushes less than the least push found, or more than the greatest.
- A safe line carries the collapse load found, and none carries more.

An answer of "no limit" is checked too, but that check is only tested.

**Proved.**
- The blocks' shares of the existing and proposed loads add up to exactly what was entered, and a point load goes whole to one block.
- Joints out of order along the arch, or up a pier, are refused.
- In an accepted survey, no edge of the inner outline crosses an edge of the outer. Telling whether two edges cross is only tested.
- Rounding never overstates the collapse load.

**Only tested.** That a sound survey is accepted, and that the search always finds an answer; the weights of stone and fill; which block is under a load, and where the load acts; adding the weights up to each joint; the piers' shapes and the other refusals; which joints hinge; and the printed report and the drawings. The tests compare with hand calculations, the known least thickness of a semicircular arch, and a search of all four-hinge mechanisms by virtual work.
