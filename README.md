# Speed Under Every Sail

`sailspeed` tells an ocean racing navigator how fast her boat should go on every course, and under
which sails. You give it a file with the boat's hull resistance, her stability, and each sail's lift
and drag. It solves her speed, heel and leeway together, and eases or reefs where that's faster.

It prints a speed table, the best angles upwind and downwind, and a chart of the fastest sails. It can
also [plan at what wind to change them](#planning-sail-changes), or write
[a polar file for your router](#a-polar-file-for-your-router). Before you race on its numbers, read
[what you can rely on](#what-you-can-rely-on).

## Running it

Build it, and then run it on the example boat, from the top of this project:

    stet build -o tmp/sailspeed
    tmp/sailspeed examples/petrel.json --winds 8,16,25 --angles 20,45,90,150

That prints this page:

    Petrel (an invented 12 m racer)
    Heel limit 25°. Winds are true, and speeds are in knots.

    BOAT SPEED
    Angle        8 kn       16 kn       25 kn
      20°  unsailable  unsailable  unsailable
      45°        6.82        8.13        8.48
      90°        8.11        9.71       12.23
     150°        6.21        8.99       12.22

    BEST ANGLES UPWIND
     Wind  Angle   VMG  Speed   Heel  Leeway  Power  Sails
     8 kn    41°  4.88   6.47   8.1°    3.7°   100%  J1
    16 kn    36°  6.10   7.54  20.0°    5.1°    77%  J3
    25 kn    37°  6.38   7.99  20.8°    5.5°    62%  J3 r2

    BEST ANGLES DOWNWIND
     Wind  Angle    VMG  Speed  Heel  Leeway  Power  Sails
     8 kn   146°   5.42   6.53  0.0°    0.4°   100%  A2
    16 kn   158°   7.87   8.49  0.0°    0.2°   100%  A2
    25 kn   144°  10.87  13.43  3.6°    0.5°   100%  A5

    SAIL CHART
    Angle  8 kn        16 kn       25 kn
      20°  unsailable  unsailable  unsailable
      45°  J1          J3          SJ r2
      90°  C0          J3          SJ
     150°  A2          A2          A5

    KEY
    J1          Main + Light jib
    J3          Main + Heavy jib
    C0          Main + Code zero
    A2          Main + Runner
    A5          Main + Heavy kite
    SJ          Main + Storm jib
    Storm       Trysail + Storm jib
    r1, r2      first reef, second reef; r1/0 has one for each sail that can be reefed
    unsailable  no sails on board drive her within the limits
    unsolved    no answer was found, and none has been guessed

- **`SJ r2`** is the combination named SJ, with the second reef in.
- **`unsailable`** means that no sails on board drive her within the limits.
- **`unsolved`** means that, under some sails that may be set, she would tip past a peak in her
  stability (see `hull.righting_moment`), she would outrun the resistance table, or the forces didn't
  converge for some other cause. Those sails might have been the fastest, so no others are named. A
  list at the end of the page gives each reason, and where it applies. Where she would tip, a lower
  `--max-heel` may give an answer.
- **VMG** is speed made good, straight upwind or downwind. **Power** is the share of the sails' lift
  that's left after easing. Lift below zero can't be eased, and counts in full at every power. Where
  that leaves no sail with lift to ease, Power is 100%.

Leave out `--winds` and `--angles` to get 10 winds from 6 to 35 knots, and 17 angles from 35° to 180°.
To use your own boat, see [Describing a boat](#describing-a-boat). These are all the options:

| Option | Meaning |
|-|-|
| `--winds 8,12.5,20` | True wind speeds, in knots |
| `--angles 45,90,135` | True wind angles to print, in whole degrees. Every degree is solved regardless |
| `--without SAIL` | A sail that's ashore or blown out. Repeat it for more |
| `--max-heel 20` | A heel limit in place of the file's |
| `--details` | A table for each wind, with heel, leeway, power and apparent wind (AWS, AWA) |
| `--changes 4-40` | A plan of sail changes for every whole knot in this range, whatever `--winds` says. Two whole numbers from 0 to 100, the first no greater than the second |
| `--slack 2.5` | With `--changes`, the percentage of speed that you'll give up to save a change. From 0 to 20, and 1 by default |
| `--polar` | A polar file for routing software, in place of the page. Not with `--details` or `--changes` |

It exits with 0 once the tables are printed, even if some cells are unsolved, with 2 for a bad file or
option, and with 3 if the output couldn't be written. A closed pipe ends it quietly, with 141.

## What you can rely on

*Proved* means that the compiler has shown it for every boat, wind and option that's accepted.
*Tested* means that it held for the boats that were tried.

| Question | Answer |
|-|-|
| Are the sails that it names permitted, and on board? | Proved |
| Do they keep every wind limit, and my heel limit? | Proved, by way of a check on every answer |
| Is each cell solved by itself, and never filled in? | Proved |
| Does the plan keep my limits and my slack, with the fewest changes of combination? | Proved |
| Do the forces balance at the speed that's given? | Checked on every answer |
| Is that the fastest that she can go? Is "unsailable" really so? | Only tested |
| Is what's printed what was solved? | Only tested |
| Will the real boat do that speed? | Never compared with a real boat |

### Known limits

- **The search can miss a very narrow trim.** It samples and then refines, so it can miss one that only
  holds over a very narrow range of both power and speed. On a hull that flies, or one whose drag falls
  as she heels, such a trim can be some knots faster than the one that's given. There, or right on the
  edge of tipping, it can also be the only one in a cell that says unsailable. So below, "fastest"
  means the fastest that the search found, and "unsailable" means that it found nothing.
- **She may need a wave to reach a speed** that lies past a hump in resistance. It isn't marked.
- **The model is simple.** It assumes flat water, and one wind speed at all heights. It leaves out helm
  balance, and one sail blanketing another, unless your tables allow for that.
- **The chart names the fastest sails even by a hair,** so where two are close it may switch back and
  forth. The plan from `--changes` is for that, but it says nothing of winds between whole knots.
- **A polar file shows an unsolved cell as `0.00`,** so read its warning.
- **The proofs stop short of printing.** They're about the answers before those are rounded, labeled
  and laid out. They take as written the formulas for forces, apparent wind, VMG and reading a table,
  and the decoding of JSON and of the command line. Nor do they rule out a crash.

### What's proved

- **Your boat.** `--without` and `--max-heel` change just what they say, for the page, the plan and the
  polar file. A boat is only accepted if her names are distinct, her combinations use her own sails,
  and her tables by heel reach the heel limit.
- **Your limits.** A cell that names sails was solved with exactly the sails of one of your
  combinations, each whole or with one of its own reefs. They're on board, within their wind limits
  and their tables, and eased no further than they can be. Power is at most 100%, the keel isn't
  stalled, and the heel is within your limit to either side.
- **No guessing.** Each cell is what solving that wind and angle alone gives. It's only unsolved if the
  search gave up on sails that may be set, for the reason given. Otherwise, every choice of sails and
  reefs that may be set was searched, and the cell has the fastest, or is unsailable if none sails.
  It says that no combination may be set exactly when none may.
- **Best angles.** A best angle was really solved, and no solved whole degree on its leg has more VMG.
- **The plan.** Each wind of the range is in exactly one row, which has a choice just where the chart
  would. That choice keeps your limits at every whole knot from From to Hold, and your slack from From
  to To. Hold only stops early where the cell is unsolved or the choice isn't found to sail. No plan
  within the slack has fewer changes of combination.
- **The polar file.** It has just the winds and angles that you asked for, in rising order, with the
  same number of fields on every line. Its cells are solved as the page's are, and one with no speed
  is `0.00`. If any is unsolved, the file is only printed once its warning has been written.

### What's checked on every answer

No speed is given until its limits and all three balances have been worked out again. Each balance has
to hold to 1 part in 100,000, plus a thousandth of a newton (or N·m). The speed has to be within the
resistance table, and the righting moment can't be below zero. It's proved that no answer skips this
check, and the proofs about your limits rest on it. The check of the balances is itself only tested.

### What's only tested

- **The physics** is compared with hand calculations, and with a separately written model.
- **The search** is compared with that model's brute force on generated boats, and has to match speeds
  that other boats are built around. Those include hulls that fly, tip or are sailed flat, sails that
  stall or have lift below zero, and scattered resistance tables. The tests ask that it finds the
  fastest trim and the least heel that holds her, that it converges on ordinary boats, and that it
  judges tipping and outrunning the table as NOTES.md says. Apart from that narrow trim, a higher heel
  limit must never make a cell unsailable, or slower by more than 0.01 knots.
- **The finer rules** have tests of their own: which choice wins a tie, Power where there's no lift to
  ease, a negative righting moment beyond the limit, and the time that a scattered table takes.
- **The plan's rules 2 to 4** are compared with a model that ranks every plan for made-up speeds.
- **What's printed** is read back for generated boats. That covers every table of the page, the plan's
  Loss and reasons, that the polar file has the page's digits, and which cells its warning names.
- **Exit codes 0, 2 and 3,** and the rest of what's accepted or refused, are tried on examples.

## Planning sail changes

`tmp/sailspeed examples/petrel.json --angles 60 --changes 4-60` adds this table after the chart:

    SAIL CHANGES WITHIN 1%
    Angle  From  To  Hold  Loss  Sails
      60°     4  13    15  0.00  J1
      60°    14  17    29  0.03  J3
      60°    18  25    30  0.04  J3 r2
      60°    26  38    38  0.00  SJ r2
      60°    39  55    55  0.00  Storm
      60°    56  60     -     -  unsailable: no combination on board may be set in this wind

- **From** and **To** are the first and last true winds in which to carry those sails.
- **Hold** is how long you may put the change off, however slow it gets. Going up from To, it's the
  last whole knot before those sails and reefs first fail to sail within every limit, or the cell is
  unsolved. It never passes the end of the range, so there it may not be their real limit.
- **Loss** is the most knots given up against the fastest sails, in any one wind from From to To.
- A wind that's unsolved or unsailable has no choice, and its row says why. The UNSOLVED list still
  covers only `--winds`.

**Winds between whole knots aren't solved.** A Hold of 15 says nothing about 15.5 knots, and nor does
a row promise anything between two of its own winds.

A *choice* is a combination with its reefs, at its own fastest trim within every limit. It's good
enough in a wind if its unrounded speed is short of the fastest choice's by no more than the slack.
Each wind in which she sails gets one that's good enough. Each unbroken run of such winds is planned
by itself, for each angle, and takes the plan with:

1. the fewest changes of combination;
2. then the fewest changes of any kind, reefs included;
3. then the least speed lost, summed in knots over the winds;
4. then, at the lowest wind where two plans differ, the combination listed first, and then the
   shallower reef.

## A polar file for your router

`--polar` prints the BOAT SPEED table in a router's form, and nothing else. `--winds`, `--angles`,
`--without` and `--max-heel` apply as usual, with the same defaults.
`tmp/sailspeed examples/petrel.json --polar --winds 8,16 --angles 20,45,90 > petrel.pol` writes:

    TWA\TWS	8	16
    20	0.00	0.00
    45	6.82	8.13
    90	8.11	9.71

The first line has the true winds, and each later line has a true wind angle and its speeds. One tab
separates the fields. Winds and angles are sorted, and repeats are dropped, so `8` and `8.0` make one
column. A cell with no speed is `0.00`, which the router takes to mean that she can't sail there.

**An unsolved cell is `0.00` too, though she may sail there, and fast.** The file can't show the
difference, so each one is named on standard error, which stays out of the file. The exit code is
still 0. If that warning can't be written, as when standard error is full or closed, no polar file is
printed and the exit code is 3. A run with nothing to warn of doesn't need standard error.

    sailspeed: these cells are unsolved, but your router will read their 0.00 as unsailable:
      12 kn, 110°: she would outrun the resistance table

## Describing a boat

Copy [examples/petrel.json](examples/petrel.json), whose numbers are invented. Speeds are in knots,
angles in degrees, and the rest in meters and newtons. Heights and depths are from the waterline. A
table is a list of `[x, y]` rows in rising order of x, and is read by straight lines between them.
No number in a table may be negative, except a lift coefficient, or a righting moment beyond the heel
limit in force. Read by straight lines, that moment has to be zero or more from upright to the limit.
A negative moment beyond the limit changes no cell. No two sails may share a name, and nor may two
combinations.

| Field | Meaning |
|-|-|
| `name` | The report's title |
| `crew.max_heel` | The most heel that the crew will sail with |
| `hull.resistance` | Upright resistance by speed, from `[0, 0]` to beyond her top speed |
| `hull.righting_moment` | In N·m, by heel, from 0 to at least the limit. At 0, it's what the crew's weight holds flat |
| `hull.heel_drag` | Optional. What resistance is multiplied by, by heel |
| `hull.windage` | Optional. The drag `area` of hull and rigging, and the `height` at which it acts |
| `keel` | Keel and rudder together: `area`, effective `span`, the `depth` of their force, and `stall_leeway` |
| `sails[].name`, `on_board` | `on_board` is true unless you say otherwise |
| `sails[].max_true_wind`, `max_apparent_wind` | The sail's limits, reefed or not. The second is optional, and both are kept |
| `sails[].size` | Its `area`, and the heights of its `center` of effort and its `head` |
| `sails[].reefs` | Optional. A smaller size for each reef, or each roll of a furling sail |
| `sails[].lift`, `drag` | Coefficients by apparent wind angle. Leave induced drag out, as it's added for you. The sail is only used at angles that both tables cover |
| `sails[].min_power` | The share of its lift that's left when it's eased all the way, 0.4 by default |
| `combinations` | The sails that may be set together: a one-word `name` with no invisible characters, and the names of its `sails` |

## The model

All wind angles are from the boat's track through the water, so they include leeway. Three things have
to balance: drive against the drag of hull and keel, side force against the keel's lift, and heeling
moment against righting moment. Heel spills wind, and lift induces drag in both the sails and the keel.

She sits at the least heel that holds her. If she balances at several speeds, as on either side of a
hump in resistance, the fastest balance is given. Choices that an apparent wind limit holds to the same
speed are equally fast, so the combination that's listed first wins, and then the shallower reef.
[NOTES.md](NOTES.md) has the finer rules.

## Working on the code

`stet test` runs the tests. A change has to pass `stet prove --thorough`, and then
`stet test --thorough --scripts`. The command starts in src/main.stet, and the heading of
src/solver/trim.stet says how the solver's searches fit together.
