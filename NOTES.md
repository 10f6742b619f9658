# Notes

## Open questions about the spec
None.

## Rules that must always hold
1. Every chart cell names one combination that I permitted, with all its sails on board, or says
   unsolved or unsailable.
2. I'm never told to carry a sail in more wind than its limit.
3. I'm never told to heel further than my crew's limit, to either side.
4. A cell that didn't converge says so. No cell is ever filled in from its neighbors.
5. A speed is only printed if drive, side force and heeling moment all balance at it.
6. The sails, reefs and ease that I'm given are the fastest that keep those limits. Only the plan of
   sail changes may name slower sails and reefs, and they're still at their own fastest ease.
7. A best angle is one that was really solved, and no solved angle makes better progress.
8. I'm never given a heel at which the righting moment is below zero.
9. At every whole knot from a row's From to its Hold, its choice is permitted, on board, solved in
   that very wind, and within every wind and heel limit.
10. Every wind of `--changes` is in exactly one row for each angle, and no row's choice costs me more
    than my slack from From to To.
11. No plan within my slack has fewer changes of combination.
12. Wherever BOAT SPEED shows a speed, the polar file has that same speed for that wind and angle,
    given the same options.
13. The polar file's winds and angles strictly rise, and all of its lines have the same number of
    fields.
14. I'm never given a polar file with an unsolved cell unless the warning was written, which says
    which cell, and why.
15. Apart from the very narrow trim that README.md describes, raising my heel limit never makes a cell
    unsailable, or slower by more than 0.01 knots.
16. I'm never told to take a deeper reef, or a combination listed later, in a chart cell where an
    apparent wind limit makes it no faster.

## Other rules
- Each sail has a true wind limit, and may have an apparent one too. Both are kept.
- One unsolved choice of sails leaves its cell unsolved, since it may be the fastest.
- The resistance table is never extended. If she would outrun it, the cell is unsolved.
- Nor is it ever smoothed. Scatter of up to 2% in it, or rounding, takes at most about five times as
  long as the same rows on a smooth curve.
- A limit may be met exactly: a sail rated for 22 knots is used in 22.
- If two choices are equally fast, the combination that's listed first wins, and then the shallower
  reef. If two angles tie, the smaller wins.
- Choices that an apparent wind limit holds to the same speed are equally fast, in the chart, the best
  angles and the plan. So are those that it holds at the top of the same hump in resistance. The heel,
  leeway and power shown are the winner's own.
- If several sails can be reefed, the first in the key decides which reef is shallower, in the chart
  and in the plan: `r0/2` comes before `r1/0`.
- Two plans only tie on speed lost if their sums are equal to the last digit that a float holds.
- An angle that's given twice is planned and printed twice, as in the page's other tables.
- `--changes` takes digits and one dash, with no signs, spaces or decimal points.
- In the polar file, two winds are the same if they're read as the same float, so `-0` is `0`. A tiny
  or huge wind has an exponent, as in BOAT SPEED: `1e-7`.
- The sails of a combination are eased together, and only as far as the one that can be eased least.
  That holds even if that sail's lift is below zero, so that easing does nothing to it.
- Induced drag comes from the sails' net lift, so lift below zero offsets the others' there.
- If she can balance at several speeds, as when planing, only the stable ones within the limits count.
- A trim that would stall the keel isn't sailable.
- A heel that's greater than the least one that holds her isn't solved, even if it would be faster.
- Sails that go aback as she heels help to right her, whether or not they have lift below zero.
- A trim that tips her past a peak in her righting moment, and so takes away all her spare drive,
  isn't sailable. If it leaves her within the limits, the cell is unsolved, unless those sails and
  reefs can be eased further and some other ease is faster, or within 0.002 knots of it.
- Such a cell says that she would tip if her heel jumps across a stretch where the righting moment
  falls. A jump that's only due to a step in a sail's table says that the forces didn't converge. A
  cell with several reasons gives the first that the search meets.
- A trim would outrun the resistance table if she has drive to spare at the last row. So would one
  where only the keel's drag holds her back there, if the keel is stalled or more speed is helping.
- Such a trim doesn't make its cell unsolved if more speed would only make it worse. That's taken to
  be so if, at the last row, the apparent wind is ahead of the beam, and is over a sail's limit, or is
  too far ahead for a sail's tables, or heels her past the limit and harder the faster she goes.
- Best angles are whole degrees, and 90° is on neither leg. If some angles on a leg are unsolved, the
  best of the rest is given and marked uncertain.
- Heel and leeway to windward are printed as negative.
- Heel, leeway, power and apparent wind speed are never rounded past their limits: with a limit of
  12.26°, a heel of 12.26° is printed as 12.2°.
- A righting moment that's below zero at the heel limit by no more than the rounding of its numbers,
  about 2 parts in 10^15 of the heel, counts as exactly zero, and is accepted.
- A character is invisible if it has Unicode's property Default_Ignorable_Code_Point. Only a
  combination's name is refused for one. Names that merely look alike are accepted.
- An unknown field in the boat file, or an unknown sail after `--without`, is refused.
