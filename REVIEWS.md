# Reviews

## 2027-01-09, at 387f170
Three bugs. None gave a wrong speed, or broke a wind or heel limit. "The example" is
examples/petrel.json, and times are on four cores.

### What was tried
- About 1,700 generated boats and 18,000 cells, mostly where the chart changes sails, against a
  brute-force search written for this review. They included catamarans, planing hulls, short tables,
  lift below zero and heel limits from 5° to 70°. No cell was beaten by 0.02 knots, or wrongly unsailable.
- The example with its resistance table cut at 11 places, and with 8 heel limits. A cut never changed
  a speed without saying unsolved, and a higher limit never slowed her.
- The example's plan for 0-100 knots at 81 angles. By brute force, every row sails at From, To and
  Hold, and at each half knot from From to To, and none sails a knot past Hold.
- The polar file and its warning against the page, at every angle. Odd winds, angles and names.
- Files that were cut short, doubled, piped in or in other encodings, or had repeated or null fields.
  Tables with fine, rounded or scattered rows. Output that was closed or full.

### Bug 1: at an apparent wind limit, a tie goes to a needless reef or sail change
Input: `sailspeed examples/petrel.json --winds 16 --angles 96,97,98 --changes 14-16 --slack 0`

Right answer: `C0` at 96° and 97°, and one row of the plan for each, `C0` from 14 to 16. At 96° the
code zero's limit of 18 knots apparent caps her at 10.0865571 knots, whatever the reef. She reaches
that with the whole main (81% power, 16.7° of heel), as the program itself shows if the main's reefs
are taken out of the file. NOTES.md gives equally fast choices to the combination that's listed first,
and then to the shallower reef. The plan's rule 2 asks for the fewest changes, reefs included.

What it did: the chart says `C0 r1` at 96° and 97°, and both plans put in a reef at 16 knots, for no
gain. The same happens at 89° in 15 knots and 103° in 17. At 81° in 14 it says `r2`, where `r1` ties.

It picks wrong combinations too. Give the example's Main `"max_apparent_wind": 30`, and run
`--winds 25 --angles 63,64,65,66`. The whole main and J3 reach the cap at all four (8.75, 8.92, 9.10
and 9.28 knots), so each should say `J3`. The chart says `J3 r2`, `SJ r2`, `SJ` and `J3`.

### Bug 2: a measured resistance table with a little scatter takes minutes
Input: the example with a resistance row every 0.1 knots, each 1% above or below her own curve. This
writes it to standard output:

    import json
    boat = json.load(open("examples/petrel.json"))
    rows = boat["hull"]["resistance"]
    def at(x): return next(b + (d - b) * (x - a) / (c - a) for (a, b), (c, d) in zip(rows, rows[1:]) if x <= c)
    boat["hull"]["resistance"] = [[i / 10, round(at(i / 10) * (1 + 0.01 * (-1) ** i))] for i in range(241)]
    print(json.dumps(boat))

Right answer: the default page in seconds. The same 241 rows without the scatter take 4.4 s, as the
example does. The owner has accepted the time that reefs take, but these are the example's own reefs.

What it did: 130 s (517 s of CPU), with nothing printed until the end. Random scatter of up to 2% took
59 s. Rounding alone does it too: with a row every 0.01 knots, rounded to 10 N, `--winds 10,20` took
20 s in place of 1 s.

### Bug 3: a polar file with unsolved cells succeeds when its warning can't be written
Input: the example with its resistance table ending at `[9, 3100]`, and
`--polar --winds 12 --angles 45,110 2>/dev/full`, as when a script's log is on a full disk. Closing
standard error, with `2>&-`, does the same.

Right answer: anything but a silent success. Rule 14 in NOTES.md says that such a file is never given
without naming the cell, and README.md promises exit code 3 if the output couldn't be written.

What it did: it printed the file with `0.00` at 110°, where she really does 9.26 knots, and exited
with 0. Nothing names the cell.

### For the owner to decide
These are documented, and could still hurt.
- **Should a polar file with unsolved cells exit with 0?** This is the open question in NOTES.md, and
  it can be much of the file. With the table ending at 9 knots, 69 of the default 170 cells are
  unsolved, including all of 90° to 120° from 12 knots up. The router would shun her fastest courses,
  and a script that checks the exit code wouldn't know.
- **Should a speed that she needs a wave to reach be marked?** Keep the example's resistance up to 10
  knots, and go on with `[11, 4000], [13, 3300], [16, 3500], [24, 9000], [40, 40000]`. At 110° in 14
  knots, the polar file says 16.16, though she also balances at 9.92, short of the hump. NOTES.md says that the
  fastest balance is given, but README.md doesn't, and the router will count on it.

## 2027-01-09, at 31b077c
Two more bugs. Both give a wrong cell with no warning on it, and neither breaks a wind or heel limit.
The program hasn't changed since the review above, so its three bugs still stand.

### What was tried
- 1,200 generated boats and about 16,000 cells, against a brute-force search written for this review.
  They had what the last review didn't list: sails that stall or set over few angles, scattered sail
  tables, stability that's greatest upright, drag that falls with heel, and lengths from 1 to 48 m.
  About half of the cells were picked for being slower than their neighbors.
- About 400 small edits of the example, against that search or against a lower heel limit.
- No fault found in these, on the example: reversing the sails and combinations, dropping each sail,
  letting the sails ease further, and lengthening the resistance table. Odd sail names after
  `--without` work. Winds under a knot, rounded stability tables and heel limits of 0.001° and 89° gave
  no crash or unsolved cell.

### Bug 4: with a sail that stalls, a higher heel limit gives "unsailable", or the wrong heel
Input: the example with a main that can't be eased or reefed, and that loses a quarter of its lift
from 35° to 37°. This writes it to standard output:

    import json
    boat = json.load(open("examples/petrel.json"))
    main = boat["sails"][0]
    del main["reefs"]
    main["min_power"] = 1
    main["lift"][4:7] = [[35, 1.35], [37, 1], [90, 1], [120, 0.8]]
    boat["combinations"] = [{"name": "SJ", "sails": ["Main", "Storm jib"]}]
    print(json.dumps(boat))

Run it with `--winds 24 --angles 55 --details`, and `--max-heel` 30, 35 and 40 in turn.

Right answer: 8.85 knots at 27.0° of heel, all three times. NOTES.md says that she sits at the least
heel that holds her, and at that heel this is her only balance. It keeps all three limits. There's only
one power, so it isn't the narrow trim that README.md warns of.

What it did:

| `--max-heel` | The cell |
|-|-|
| 30 | 8.85 knots at 27.0° |
| 35 | `unsailable: no trim drives her within the limits` |
| 40 | 8.41 knots at 37.9°, though at that speed she's already held at 26.0° |

A `min_power` of 0.8 does it too, in other winds, and so does a stall that's spread over 5°.

### Bug 5: a boat that's sailed flat is given a slower trim than she has
Input: the example with `"righting_moment": [[0, 50000], [30, 45000]]`, which is greatest upright, as
when the crew's weight does the work. Run it with `--winds 25 --angles 109 --details`.

Right answer: 13.57 knots, upright under `J3` at 95% power, by rule 6 in NOTES.md. The program itself
gives that with `--max-heel 5`, and a trim that keeps a limit of 5° keeps one of 25°.

What it did: 13.18 knots, upright under `J3` at 92%. The cell isn't marked.

The loss can be over a knot. Make the last row `[30, 43500]`, halve every resistance, take out the
main's reefs, and run `--winds 25 --angles 89,90,91 --without "Storm jib" --details`. It gives 14.04,
12.94 and 14.34 knots, and at 90° has her heel 19.5°. With `--max-heel 5`, 90° is 14.19 knots, upright.

README.md excuses a trim that only holds over a very narrow range of both power and speed. This one is
the top of her ordinary upright range: at 90° her speed rises steadily from 12.33 knots, fully eased,
to 14.19. Of 28 such boats that I tried, 18 had cells like these, up to 14 in eight winds.

### For the owner to decide
These are documented, and could still hurt.
- **Should a boat that's sailed flat have so many unsolved cells?** Bug 5's first boat gets `0.00` in
  four cells of the default polar file, such as 70° in 25 knots, because some trim would tip her. With
  `--max-heel 5`, she does 10.04 knots there, upright.
- **Is the narrow trim that you accepted still rare enough?** README.md warns of it on a hull that
  flies, but it also costs knots on one whose drag falls as she heels, like a scow. Take the example
  with only `J3`, no reefs, half the resistance, `"heel_drag": [[0, 1], [10, 0.75], [30, 0.9]]` and
  `"righting_moment": [[0, 50000], [15, 55000], [30, 50000]]`. At 123° in 25 knots it gives 19.21,
  where full power also balances at 23.02. With `--max-heel 13` it gives 23.05.
