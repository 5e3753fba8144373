# Reviews

## 2027-01-09, after retakes

I called the library from C++, with about a million edges of known blur, and with runs that were noisy, coarse, uneven or far out of focus. I also tried 4,000 random photographs, retakes and refusals against runs that had only the last ones, extreme positions and dimensions, and README.md's demo. Accepted retakes and refusals behaved as README.md says, and so did clean, straight Gaussian edges, to within 0.0001 of its bounds. Handing over 200,000 photographs in falling order takes 24 s, against 0.1 s in rising order, but no real run is that long.

Below, edges, levels and runs are as in the retake ticket's cases, unless a line says otherwise: 64 by 64, Gaussian, at 5°, from 10,000 to 40,000, with a `max_tilt` of 20. Each edge goes through its region's middle.

### Bugs, worst first

All four are numbers that are less true than README.md or NOTES.md promises, with no rejection.

1. **A flickering lamp lets a soft lens pass on horizontal edges.**
   - Input: five horizontal edges, dark above, with sigma 1.28 at the center and 1.3 at the corners. Row y of each region is multiplied by 1 + 0.03 sin(2πy / 25), as a rolling shutter would do.
   - Right: a rejection, or a failure. In steady light the center reads 1465, under the limit of 1500, and the lens fails. Rule 4 says that README.md gives the error for such edges, but it has only bands that cross the edge, and doesn't list flicker among what can give a wrong number.
   - Got: the center reads 1526, and the lens passes. With a period of 8 rows, sigma 1.4 reads 1433 for 1339.
   - Bands that cross a steep edge break README.md's 0.015 and 1.5% too. In a region 64 wide and 192 high, at 44.7° from the vertical, with sigma 0.5 and a period of 42, the MTF50 is 3561 for 3748, and item 100 is 0.208 for 0.291.
2. **Uneven light moves a soft edge by more than README.md says.**
   - Input: sigma 3 in a region 128 wide, with light that rises by 10% in 64 pixels toward the light side.
   - Right: within 3.5% of 625, and within 0.05 on the curve. README.md's row sets no limit on the blur or the region.
   - Got: 590, which is 5.5% low, and item 5 is 0.820 for 0.895. In 64 by 64, sigma 4 with the light falling reads 487 for 468, which is 4% high.
3. **A best focus isn't always within a micrometer.**
   - Input: a center edge whose sigma is the square root of 0.8² + ((p - 100) / 1000)², so its span is 1,200. The positions are -1,950 to 1,950 in steps of 390, which is under a third of that.
   - Right: 99 to 101, by README.md's "What's only tested".
   - Got: 96.
4. **A very soft arc breaks rule 4.** No real chart is likely to have one.
   - Input: sigma 20 on a radius of 162, bent around the light side, in a region 600 wide and 45 high.
   - Right: a reason, or a curve within 0.015. README.md admits to 0.016 for an arc whose rows curve back, as these do, but rule 4 has no such exception.
   - Got: item 7 is 0.028 for 0.000.

### For the owner to decide

Each of these follows a written rule or is a named gap, but can send out a faulty lens.

1. **A refused retake can leave a pass standing.** This is NOTES.md's open question, with a cost that it doesn't mention. Take a sixth, optional edge at top right with s of 6, and a glint on it at 0. The run passes. A clean retake at 0 shows that edge as `no_room`, so it's refused with "needs a retake with fewer rejected regions", and the run still passes. The ticket would accept it, and the run would be incomplete. No retake of that lens can be accepted there, unless it's spoiled again.
   - The refusal doesn't make order irrelevant, either. With a sound sixth, optional edge, hand over two photographs at 0, one with a glint on that edge and one with a glint at top left. The second is refused, and the run passes in that order but is incomplete in the other.
2. **A glint on an optional edge hides a tilt.** With a sixth, optional edge at bottom right that focuses at -30, the run fails. With a glint on it at 0, it passes. So does a run whose five optional horizontal edges show tilts of 80, with glints at 0 on the top two and no history.
3. **README.md's cure for `too_coarse` can pass a tilted lens.** The left corners focus at -13 and the right ones at 13. In steps of 10 the tilt is 26, and the run fails. With photographs at -80, 0 and 80, all are `too_coarse`. Add -10 and 10, "between those around its peak", and the tilt is 18 and the run passes.
4. **One shaken photograph can hide a tilt, and can't be retaken.** The corners focus at -12 and 12, so the run fails. Blur the photograph at 20 by a further sigma of 1. Every region is still measured, the tilt is 14 for 24, and the run passes.
5. **A retake can turn a failure into a pass, with no trace.** The judged photograph fails with top left at 1389, and has a glint on an optional edge. A retake reads 1442 there, and the run passes.
6. **The gaps that README.md lists do pass soft lenses.** Top left has to read 1406 to pass.
   - With 30% of its light in a fog of sigma 200, it reads 1847 for 1306.
   - With a tenth in a double image 18 pixels away, it reads 1500 for 1305.
   - Saturated at 34,000 with no noise, it reads 1772 for 1339, and with an unsharp mask, 1547.
   - Smudges, column patterns and waves moved it by up to 5%, which matters only near a limit.
   - An optional edge of sigma 2 fails its lens. One of sigma 40, with noise of 500, is `too_faint` and lets it pass.
7. **Noise gives a soft edge false fine detail.** README.md gives no bound for a noisy curve. With noise of 750, sigma 4 has a contrast of 0.09 where it should have none, and sigma 11 in a region 256 wide has 0.20. Their MTF50s are right.
8. **A null pixel pointer with a size that isn't zero crashes the bench,** as a dropped frame might give. README.md says that pointers aren't checked, but rule 7 says that no photograph crashes it.

## 2027-01-09, a second look

The code hasn't changed since the review above, so its findings stand and aren't repeated. I called the library from C++ with about 700,000 edges, looking at blurs that aren't Gaussian, at faults of the sensor and the chart, and at one lens over several visits.

These held up:
- README.md's bounds on the curves of discs, double images, hazes with 16 pixels of room and arcs, and rule 4 for smears and faint ghosts. At 5°, no haze, disc or double image got a reason that excuses an optional edge, apart from `too_faint` in noise.
- Runs with disc and hazy blurs, and one that went 3,000 micrometers each way.
- A run handed from thread to thread, eight runs interleaved, a report that outlives its run, 2,000 refusals, small stacks, other rounding modes, a padded stride, and linking into a shared object.
- A million earlier results, in 0.1 s. One region that fills a 12K frame takes 2 s, or 17 s and 2.6 GB with a sigma of 600.

Edges, levels and runs are again as in the retake ticket's cases. Columns and rows count from 0, and the light side is on the right. "The soft lens" has sigma 0.8 at the center, 1.4 at top left and 1.0 at the other corners. Its top left truly reads 1339, so it fails as lopsided. Only that region is spoiled.

### Bugs, worst first

All are wrong numbers with no rejection. Rule 4 says that README.md gives the error for edges that aren't clean, but it doesn't list 1 or 2, and it understates the rest.

1. **One bad sensor column lets a soft lens pass.**
   - Input: the soft lens, at 2.2° in regions 64 wide and 32 high. Column 33 is multiplied by 1.25.
   - Right: `blemished`, or a failure. NOTES.md says that a blemished edge is rejected "rather than measured wrongly", and this column is off by over a quarter of the step.
   - Got: 2265 for 1339, and the lens passes. That becomes its standard, so a true 1874 at the next visit fails for a loss of 18%. With column 37 multiplied by 0.56 instead, it reads 8155, and item 93 is 1.08 for 0.
   - It's milder with more rows or tilt. In 64 by 64 at 3°, column 30 multiplied by 0.7 gives 1525, and a pass. At 5°, the highest that I found was 1404.
2. **A line along the edge lets a soft lens pass,** as a ruled border or a scratch on the chart would give.
   - Input: the soft lens, with a line on the light side from 4.25 to 5.75 pixels from the edge. It's darker by 30% of the step, and has the same blur as the edge.
   - Right: a reason, or a failure. `blemished` is described as "another mark near the edge", and README.md warns of no such line.
   - Got: 1629 for 1339, and the lens passes. Darker by 80%, it reads 1856, and item 28 is 0.916 for 0.468. Other lines read as low as 438.
3. **A fixed column pattern moves an MTF50 by up to 12%.**
   - Input: 1,000 random patterns of column gains, which scatter by 0.5%.
   - Right: within "about 4%". README.md sets no limit there on the chart, the tilt or the rows.
   - Got: with sigma 2 on a chart from 30,000 to 40,000, 231 are off by over 4%, from 11.6% low to 9.4% high. With sigma 0.6 on the usual chart, at 2.5° over 32 rows, 247 are, up to 10.8% high.
4. **A faint smudge moves an MTF50 by more than README.md says, near a slope of 1 in 3.**
   - Input: sigma 0.6 at 18.5°, leaning like `/`. Each pixel within 5 of column 28, row 63 is moved a tenth of the way to 10,000.
   - Right: at most 6% too low or 3% too high, for a smudge up to 10 pixels across on 64 clean rows.
   - Got: 3366 for 3123, which is 7.8% high. Sigma 0.7 at 18.4°, with 15% around column 39, row 1, reads 9.7% low.
5. **A hazy edge's MTF50 scatters by more than README.md says.**
   - Input: 60% of the light in sigma 0.6 and 40% in sigma 3.5, with noise of 700, for 1,000 seeds.
   - Right: under 3%, "for a sigma of 0.6 or more".
   - Got: 5.0% around the true 1609. A plain sigma of 0.6 at 18.55°, with noise of 780, gives 3.2%.

### For the owner to decide

Each follows a written rule or is a named gap. The first two fail a sound lens, and the rest pass a faulty one.

1. **One glint can make a sound lens fail from then on.** Top left has its usual edge, at 1874, and an optional one of sigma 1.25, at 1500. The lens passes. On a visit with a glint on the optional edge it passes again, and 1874 becomes the standard. Every clean visit after that fails for a loss of 20%, until the bench drops that entry, and nothing in the entry shows that it's the odd one.
2. **A run can fail an unchanged lens whose focus has moved by a micrometer.** Every s is 0.8, and the corners focus 30 beyond the center. The positions are -120 to 180 in steps of 12, which is the quarter of the span that README.md allows. With the center at 7, the photograph at 12 is judged and the corners pass at 1846. With it at 6, the one at 0 is judged, they read 1557, and the run fails for a loss of 16%.
3. **Crushed blacks flatter a lens as saturation does, and are never noticed.** With every value under 16,000 raised to 16,000, the soft lens reads 1772 and passes. It passes with noise of 100 too, though on the light side that would be `saturated`. README.md asks for the true levels, but lists only the light side among its wrong numbers.
4. **A wide shadow, as from dust on the sensor, has no size in README.md.** Take one 50 pixels across and 15% deep, with a rim blurred by sigma 3, centered 26 pixels into the light side. The soft lens reads 1463, which is 9% high, and passes. A wave at 5° also does more than the 0.02 found so far: 0.08 pixels to each side, every 11.5 pixels, puts sigma 0.5 off by 0.04.
5. **A twisted field has no tilt.** Top left and bottom right focus at 40, and the other corners at -40. Neighboring corners are 80 apart, as in the ticket's failing case 3, but both tilts are 0, and with no history the run passes.
6. **A second edge at a place can hide a loss.** The corners have sigma 1.2, and top left also has a required edge that goes from 2343 to 1389 between visits. That's a loss of 41%, but only the softest edges are compared, so it's reported as 12% and the lens passes.
