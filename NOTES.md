# Notes

## Rules that must always hold
1. Every chart cell names one combination that I permitted, with all its sails on board, or says
   unsolved or unsailable.
2. I'm never told to carry a sail in more wind than its limit, true or apparent.
3. I'm never told to heel further than my crew's limit, to either side.
4. A cell that didn't converge says so. No cell is ever filled in from its neighbors.
5. A speed is only printed if drive, side force and heeling moment all balance at it.
6. The sails, reefs and ease that I'm given are the fastest that keep those limits. Only the plan of
   sail changes may name slower sails and reefs, and they're still at their own fastest ease.
7. A best angle is one that was really solved, and no solved angle makes better progress.
8. I'm never given a heel at which the righting moment is below zero.
9. At every whole knot from a row's From to its Hold, its choice is permitted, on board, solved in
   that very wind, and within every wind and heel limit.
10. Every wind of `--changes` is in exactly one row for each angle, and no row's choice costs me more
    than my slack from From to To.
11. No plan within my slack has fewer changes of combination.
12. Wherever BOAT SPEED shows a speed, the polar file has that same speed for that wind and angle,
    given the same options.
13. The polar file's winds and angles strictly rise, and all of its lines have the same number of
    fields.
14. I'm never given a polar file with an unsolved cell unless the warning was written, which says
    which cell, and why.
15. Apart from the very narrow trim that README.md describes, raising my heel limit never makes a cell
    unsailable, or slower by more than 0.01 knots.
16. I'm never told to take a deeper reef, or a combination listed later, in a chart cell where an
    apparent wind limit makes it no faster.

## Other rules
- **Limits.** A limit may be met exactly: a sail rated for 22 knots is used in 22. A balance only
  counts if it's stable, keeps every limit and doesn't stall the keel.
- **Ties.** Of equally fast choices, the combination that's listed first wins, and then the shallower
  reef, with its own heel, leeway and power. That goes for the chart, the best angles and the plan.
  If several sails can be reefed, the first in the key decides: `r0/2` comes before `r1/0`. Choices
  are equally fast if an apparent wind limit holds them to the same speed, or at the top of the same
  hump in resistance. Of two best angles that tie, the smaller wins. Two plans only tie on speed lost
  if their sums are equal to the last digit that a float holds.
- **Tipping.** A trim isn't sailable if her heel jumps, and that takes away all her spare drive. If
  the jump leaves her within the limits, the cell is unsolved, unless those sails and reefs can be
  eased further and some other ease is faster, or within 0.002 knots of it. The cell says that she
  would tip if the jump crosses a stretch where the righting moment falls. If it's only due to a step
  in a sail's table, it says that the forces didn't converge.
- **Outrunning the resistance table.** A trim would outrun it if she has drive to spare at the last
  row, or if only the keel's drag holds her back there, and the keel is stalled or more speed is
  helping. The table is never extended, so the cell is then unsolved, unless more speed would only
  make that trim worse. That's taken to be so if, at the last row, the apparent wind is ahead of the
  beam, and is over a sail's limit, or is too far ahead for a sail's tables, or heels her past the
  limit and harder the faster she goes.
- **Several reasons.** A cell that's unsolved for several reasons gives the first that the search
  meets.
- **Measured resistance.** The table is never smoothed. Scatter of up to 2% in it, or rounding, takes
  at most about five times as long as the same rows on a smooth curve.
- **Easing.** The sails of a combination are eased together, and only as far as the one that can be
  eased least, even if that sail's lift is below zero, so that easing does nothing to it.
- **Induced drag** comes from the sails' net lift, so lift below zero offsets the others' there.
- **Sails that go aback** as she heels help to right her, whether or not they have lift below zero.
- **Best angles** are whole degrees, and 90° is on neither leg. If some angles on a leg are unsolved,
  the best of the rest is given and marked uncertain.
- **Printed figures.** Heel and leeway to windward are negative. Heel, leeway, power and apparent wind
  speed are never rounded past their limits: with a limit of 12.26°, a heel of 12.26° is printed as
  12.2°. A tiny or huge wind has an exponent, as in `1e-7`, on the page and in the polar file.
- **Repeats.** An angle that's given twice is printed twice in the page's tables, the plan included.
  In the polar file, two winds are the same if they're read as the same float, so `-0` is `0`.
- **Refused input.** An unknown field in the boat file is refused, and so is an unknown sail after
  `--without`. `--changes` takes digits and one dash, with no signs, spaces or decimal points.
- **A righting moment of zero.** One that's below zero at the heel limit by no more than the rounding
  of its numbers, about 2 parts in 10^15 of the heel, counts as exactly zero, and is accepted.
- **Invisible characters** are those with Unicode's property Default_Ignorable_Code_Point. Only a
  combination's name is refused for one. Names that merely look alike are accepted.
