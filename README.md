# Speed Under Every Sail

`sailspeed` predicts a racing yacht's speed on every course. From her hull resistance, stability and
each sail's lift and drag, it solves speed, heel and leeway together, and eases or reefs where that's
faster. It prints a speed table, the best angles upwind and downwind, and a chart of the fastest
sails. It can also plan at what wind to change them, or write a polar file for your router.

## Running it

    stet build -o tmp/sailspeed
    tmp/sailspeed examples/petrel.json
    tmp/sailspeed examples/petrel.json --winds 18,22.5 --without Runner --max-heel 20 --details

| Option | |
|-|-|
| `--winds 8,12.5,20` | True wind speeds, in knots |
| `--angles 45,90,135` | True wind angles to print, in whole degrees. Every degree is solved regardless |
| `--without SAIL` | A sail that's ashore or blown out. Repeat it for more |
| `--max-heel 20` | A heel limit in place of the file's |
| `--details` | A table for each wind, with heel, leeway, power and apparent wind (AWS, AWA) |
| `--changes 4-40` | A plan of sail changes for every whole knot in this range, whatever `--winds` says. Two whole numbers from 0 to 100, the first no greater than the second |
| `--slack 2.5` | With `--changes`, the percentage of speed that you'll give up to save a change. From 0 to 20, and 1 by default |
| `--polar` | A polar file for routing software, in place of the page. Not with `--details` or `--changes` |

This is the chart from `tmp/sailspeed examples/petrel.json --winds 8,16,25,60 --angles 20,45,90,150`:

    SAIL CHART
    Angle  8 kn        16 kn       25 kn       60 kn
      20°  unsailable  unsailable  unsailable  unsailable
      45°  J1          J3          SJ r2       unsailable
      90°  C0          J3          SJ          unsailable
     150°  A2          A2          A5          unsailable

- **`J3 r2`** is the combination named J3, with the second reef in.
- **`unsailable`** means that no sails on board drive her within the limits.
- **`unsolved`** means that, under some sails that may be set, she would tip past a peak in her
  stability (see `hull.righting_moment`), she would outrun the resistance table, or the forces didn't
  converge for some other cause. A list after the chart says which, and where. Where she would tip, a
  lower `--max-heel` may give an answer.
- **VMG** is speed made good, straight upwind or downwind. **Power** is the share of the sails' lift
  that's left after easing. Lift below zero can't be eased, and counts in full at every power. Where
  that leaves no sail with lift to ease, Power is 100%.

It exits with 0 once the tables are printed, even if some cells are unsolved, with 2 for a bad file or
option, and with 3 if the output couldn't be written. A closed pipe ends it quietly, with 141.

## Planning sail changes

`tmp/sailspeed examples/petrel.json --angles 60 --changes 4-60` adds this table after the chart:

    SAIL CHANGES WITHIN 1%
    Angle  From  To  Hold  Loss  Sails
      60°     4  13    15  0.00  J1
      60°    14  17    29  0.03  J3
      60°    18  25    30  0.04  J3 r2
      60°    26  38    38  0.00  SJ r2
      60°    39  55    55  0.00  Storm
      60°    56  60     -     -  unsailable: no combination on board may be set in this wind

- **From** and **To** are the first and last true winds in which to carry those sails.
- **Hold** is how long you may put the change off, however slow it gets. Going up from To, it's the
  last whole knot before those sails and reefs first fail to sail within every limit, or the cell is
  unsolved. It never passes the end of the range, so there it may not be their real limit.
- **Loss** is the most knots given up against the fastest sails, in any one wind from From to To.
- A wind that's unsolved or unsailable has no choice, and its row says why. The UNSOLVED list still
  covers only `--winds`.

**Winds between whole knots aren't solved.** A Hold of 15 says nothing about 15.5 knots, and nor does
a row promise anything between two of its own winds.

A *choice* is a combination with its reefs, at its own fastest trim within every limit. It's good
enough in a wind if its unrounded speed is short of the fastest choice's by no more than the slack.
Each wind in which she sails gets one that's good enough. Each unbroken run of such winds is planned
by itself, for each angle, and takes the plan with:

1. the fewest changes of combination;
2. then the fewest changes of any kind, reefs included;
3. then the least speed lost, summed in knots over the winds;
4. then, at the lowest wind where two plans differ, the combination listed first, and then the
   shallower reef.

## A polar file for your router

`--polar` prints the BOAT SPEED table in a router's form, and nothing else. `--winds`, `--angles`,
`--without` and `--max-heel` apply as usual, with the same defaults.
`tmp/sailspeed examples/petrel.json --polar --winds 8,16 --angles 20,45,90 > petrel.pol` writes:

    TWA\TWS	8	16
    20	0.00	0.00
    45	6.82	8.13
    90	8.11	9.71

The first line has the true winds, and each later line has a true wind angle and its speeds. One tab
separates the fields. Winds and angles are sorted, and repeats are dropped, so `8` and `8.0` make one
column. A cell with no speed is `0.00`, which the router takes to mean that she can't sail there.

**An unsolved cell is `0.00` too, though she may sail there, and fast.** The file can't show the
difference, so each one is named on standard error, which stays out of the file. The exit code is
still 0. If that warning can't be written, as when standard error is full or closed, no polar file is
printed and the exit code is 3. A run with nothing to warn of doesn't need standard error.

    sailspeed: these cells are unsolved, but your router will read their 0.00 as unsailable:
      12 kn, 110°: she would outrun the resistance table

## Describing a boat

Copy [examples/petrel.json](examples/petrel.json), whose numbers are invented. Speeds are in knots,
angles in degrees, and the rest in meters and newtons. Heights and depths are from the waterline. A
table is a list of `[x, y]` rows in rising order of x, and is read by straight lines between them.
No number in a table may be negative, except a lift coefficient, or a righting moment beyond the heel
limit in force. Read by straight lines, that moment has to be zero or more from upright to the limit.

| Field | Meaning |
|-|-|
| `name` | The report's title |
| `crew.max_heel` | The most heel that the crew will sail with |
| `hull.resistance` | Upright resistance by speed, from `[0, 0]` to beyond her top speed |
| `hull.righting_moment` | In N·m, by heel, from 0 to at least the limit. At 0, it's what the crew's weight holds flat |
| `hull.heel_drag` | Optional. What resistance is multiplied by, by heel |
| `hull.windage` | Optional. The drag `area` of hull and rigging, and the `height` at which it acts |
| `keel` | Keel and rudder together: `area`, effective `span`, the `depth` of their force, and `stall_leeway` |
| `sails[].name`, `on_board` | `on_board` is true unless you say otherwise |
| `sails[].max_true_wind`, `max_apparent_wind` | The sail's limits, reefed or not. The second is optional |
| `sails[].size` | Its `area`, and the heights of its `center` of effort and its `head` |
| `sails[].reefs` | Optional. A smaller size for each reef, or each roll of a furling sail |
| `sails[].lift`, `drag` | Coefficients by apparent wind angle. Leave induced drag out, as it's added for you. The sail is only used at angles that both tables cover |
| `sails[].min_power` | The share of its lift that's left when it's eased all the way, 0.4 by default |
| `combinations` | The sails that may be set together: a one-word `name` with no invisible characters, and the names of its `sails` |

## The model

All wind angles are from the boat's track through the water, so they include leeway. Three things have
to balance: drive against the drag of hull and keel, side force against the keel's lift, and heeling
moment against righting moment. Heel spills wind, and lift induces drag in both the sails and the keel.

She sits at the least heel that holds her. If she balances at several speeds, as on either side of a
hump in resistance, the fastest balance is given, even if she needs a wave to reach it. Such a speed
isn't marked.

It assumes flat water, and one wind speed at all heights. It leaves out helm balance, and one sail
blanketing another, unless your tables allow for that. The chart names the fastest sails even by a
hair, so where two are close it may switch back and forth. The plan from `--changes` is for that.
Choices that an apparent wind limit holds to the same speed are equally fast, so the combination
that's listed first wins, and then the shallower reef.

## What's proved, and what's only tested

Three gaps apply to everything that's called proved here:
- **The search for each choice's fastest trim is only tested.** What it finds is proved to keep your
  limits, but not to be the best there is. So "fastest" below means the fastest that it found, and
  "unsailable" means that it found nothing. It samples and then refines, so it can miss a trim that
  only holds over a very narrow range of both power and speed. On a hull that flies, or one whose drag
  falls as she heels, such a trim can be some knots faster than the one that's given. There, or right
  on the edge of tipping, it can also be the only one in a cell that says unsailable.
- **Printing is only tested.** The proofs are about the answers before they're rounded, labeled and
  laid out, on the page or in the polar file.
- **Some things are taken as written:** the formulas for forces, apparent wind, VMG and reading a
  table, and the decoding of JSON and of the command line. Nor do the proofs rule out a crash.

Proved of any boat file and options that are accepted:
- `--without` takes those sails off, and `--max-heel` sets that limit. They change nothing else about
  the boat, and no cell has such a sail, or more heel than that.
- No two sails have the same name, and nor do two combinations. Every sail in a combination is one of
  the boat's, and the tables by heel reach the heel limit.

Proved of the cells, for any boat and wind:
- A cell that names sails names one of your combinations, and was solved with exactly its sails, each
  whole or with one of its own reefs.
- Each of those sails is on board and within its wind limits, and the heel is within the crew's limit
  to either side.
- The keel isn't stalled. Power is at most 100%, and no sail is eased further than it can be. The
  apparent wind angle, allowing for heel, is within each sail's lift and drag tables.
- Each cell is exactly what solving that wind and angle alone gives, so none comes from a neighbor.
- Unless a cell says unsolved, every choice of sails and reefs that may be set in that wind was
  searched without giving up, and the cell has the fastest. It's only unsailable if none was found to
  sail. It says that no combination may be set exactly when none may.
- A cell only says unsolved if the search gives up on sails that may be set, for the reason given.
  "She would outrun the resistance table" needs a trim that has drive to spare at the last row, or that
  the solver judges may have some beyond it. "She would tip" needs a righting moment that starts to
  fall before the heel limit.
- A best angle is one of the solved cells, and no solved whole degree on that leg has a higher VMG.

Proved of the plan of sail changes, for any boat, range and slack:
- Each angle that you asked for has its plan, for the boat as `--without` and `--max-heel` leave her.
  Every wind in the range is in exactly one of its rows, and they come in rising order.
- At every whole knot from From to Hold, the row's choice is permitted, on board, solved in that very
  wind, and within every wind and heel limit.
- Hold is no less than To. It's the end of the range, unless a knot later the cell is unsolved or the
  choice isn't found to sail.
- A row has a choice exactly where the chart would name sails. From From to To, it's short of the
  chart's speed by no more than the slack.
- No plan within the slack has fewer changes of combination.

Proved of the polar file, for any boat and options that are accepted:
- It has every wind and angle that you asked for, and no others. Both strictly rise, and every line
  has the same number of fields.
- Its cells are solved just as the page's are, for the boat as `--without` and `--max-heel` leave her.
  Each is under its own wind and angle, and one with no speed is `0.00`. That the file and BOAT SPEED
  then print the same digits is only tested.
- If one of its cells is unsolved, it's only printed after its warning has been written to standard
  error. That the warning names the cells, and that the exit code is 3 if it's lost, are only tested.

Checked on every answer: the speed is within the resistance table, the righting moment isn't below
zero, and the three balances are worked out again. No speed is given unless each balance holds to 1
part in 100,000, plus a thousandth of a newton (or N·m). It's proved that no answer can skip that
check. The check itself is only tested.

Only tested:
- The physics, against hand calculations and a separately written model. It hasn't been compared with
  a real boat.
- That the search finds the fastest ease and speed, that it converges on ordinary boats, when it gives
  up, and that it judges tipping and outrunning the table as NOTES.md says. It's compared with
  the model's brute-force search on generated boats, which have their own sails, reefs, limits and
  combinations. Others are built around a known speed, which it has to match, and include hulls that
  fly and hulls whose stability peaks. Both kinds include sails with lift below zero.
- That she's at the least heel that holds her, and that raising the heel limit never makes a cell
  unsailable or slower by more than 0.01 knots, apart from that narrow trim. The generated boats include
  ones that are sailed flat, and ones whose sails stall.
- That choices which an apparent wind limit holds to one speed tie exactly, so that the first wins.
- That scatter or rounding in the resistance table hides no balance, and takes at most five times as
  long as a smooth table.
- That Power is 100% where there's no lift to ease, and that a negative righting moment beyond the
  heel limit changes no cell.
- The printed page. A test runs the command on generated boats and options, and reads every table
  back. It holds each cell to the limits, to the model's balance and to the other tables, and a few
  cells in each wind to the brute-force search.
- The plan's rules 2 to 4, against a model that ranks every plan for made-up speeds. Its Loss, its
  reasons, and that like winds share a row are checked by reading the table back for generated boats.
- The polar file as it's printed, with its tabs and newlines, and that the warning names just its
  unsolved cells, with their reasons. Both are compared with the printed page for generated boats.
- That `--polar` is refused with `--details` or `--changes`.
- That a good file or option is accepted, that one is refused for a negative number or an invisible
  character, and which choice wins a tie.
