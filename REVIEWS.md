# Reviews

## 2027-01-09, at 387f170
Three bugs. None gave a wrong speed, or broke a wind or heel limit. "The example" is
examples/petrel.json, and times are on four cores.

### What was tried
- About 1,700 generated boats and 18,000 cells, mostly where the chart changes sails, against a
  brute-force search written for this review. They included catamarans, planing hulls, short tables,
  lift below zero and heel limits from 5° to 70°. No cell was beaten by 0.02 knots, or wrongly unsailable.
- The example with its resistance table cut at 11 places, and with 8 heel limits. A cut never changed
  a speed without saying unsolved, and a higher limit never slowed her.
- The example's plan for 0-100 knots at 81 angles. By brute force, every row sails at From, To and
  Hold, and at each half knot from From to To, and none sails a knot past Hold.
- The polar file and its warning against the page, at every angle. Odd winds, angles and names.
- Files that were cut short, doubled, piped in or in other encodings, or had repeated or null fields.
  Tables with fine, rounded or scattered rows. Output that was closed or full.

### Bug 1: at an apparent wind limit, a tie goes to a needless reef or sail change
Input: `sailspeed examples/petrel.json --winds 16 --angles 96,97,98 --changes 14-16 --slack 0`

Right answer: `C0` at 96° and 97°, and one row of the plan for each, `C0` from 14 to 16. At 96° the
code zero's limit of 18 knots apparent caps her at 10.0865571 knots, whatever the reef. She reaches
that with the whole main (81% power, 16.7° of heel), as the program itself shows if the main's reefs
are taken out of the file. NOTES.md gives equally fast choices to the combination that's listed first,
and then to the shallower reef. The plan's rule 2 asks for the fewest changes, reefs included.

What it did: the chart says `C0 r1` at 96° and 97°, and both plans put in a reef at 16 knots, for no
gain. The same happens at 89° in 15 knots and 103° in 17. At 81° in 14 it says `r2`, where `r1` ties.

It picks wrong combinations too. Give the example's Main `"max_apparent_wind": 30`, and run
`--winds 25 --angles 63,64,65,66`. The whole main and J3 reach the cap at all four (8.75, 8.92, 9.10
and 9.28 knots), so each should say `J3`. The chart says `J3 r2`, `SJ r2`, `SJ` and `J3`.

### Bug 2: a measured resistance table with a little scatter takes minutes
Input: the example with a resistance row every 0.1 knots, each 1% above or below her own curve. This
writes it to standard output:

    import json
    boat = json.load(open("examples/petrel.json"))
    rows = boat["hull"]["resistance"]
    def at(x): return next(b + (d - b) * (x - a) / (c - a) for (a, b), (c, d) in zip(rows, rows[1:]) if x <= c)
    boat["hull"]["resistance"] = [[i / 10, round(at(i / 10) * (1 + 0.01 * (-1) ** i))] for i in range(241)]
    print(json.dumps(boat))

Right answer: the default page in seconds. The same 241 rows without the scatter take 4.4 s, as the
example does. The owner has accepted the time that reefs take, but these are the example's own reefs.

What it did: 130 s (517 s of CPU), with nothing printed until the end. Random scatter of up to 2% took
59 s. Rounding alone does it too: with a row every 0.01 knots, rounded to 10 N, `--winds 10,20` took
20 s in place of 1 s.

### Bug 3: a polar file with unsolved cells succeeds when its warning can't be written
Input: the example with its resistance table ending at `[9, 3100]`, and
`--polar --winds 12 --angles 45,110 2>/dev/full`, as when a script's log is on a full disk. Closing
standard error, with `2>&-`, does the same.

Right answer: anything but a silent success. Rule 14 in NOTES.md says that such a file is never given
without naming the cell, and README.md promises exit code 3 if the output couldn't be written.

What it did: it printed the file with `0.00` at 110°, where she really does 9.26 knots, and exited
with 0. Nothing names the cell.

### For the owner to decide
These are documented, and could still hurt.
- **Should a polar file with unsolved cells exit with 0?** This is the open question in NOTES.md, and
  it can be much of the file. With the table ending at 9 knots, 69 of the default 170 cells are
  unsolved, including all of 90° to 120° from 12 knots up. The router would shun her fastest courses,
  and a script that checks the exit code wouldn't know.
- **Should a speed that she needs a wave to reach be marked?** Keep the example's resistance up to 10
  knots, and go on with `[11, 4000], [13, 3300], [16, 3500], [24, 9000], [40, 40000]`. At 110° in 14
  knots, the polar file says 16.16, though she also balances at 9.92, short of the hump. NOTES.md says that the
  fastest balance is given, but README.md doesn't, and the router will count on it.
