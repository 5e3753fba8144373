# Reviews

## 2027-01-09, after retakes

I called the library from C++, with about a million edges of known blur, and with runs that were noisy, coarse, uneven or far out of focus. I also tried 4,000 random photographs, retakes and refusals against runs that had only the last ones, extreme positions and dimensions, and README.md's demo. Accepted retakes and refusals behaved as README.md says, and so did clean, straight Gaussian edges, to within 0.0001 of its bounds. Handing over 200,000 photographs in falling order takes 24 s, against 0.1 s in rising order, but no real run is that long.

Below, edges, levels and runs are as in the retake ticket's cases, unless a line says otherwise: 64 by 64, Gaussian, at 5°, from 10,000 to 40,000, with a `max_tilt` of 20. Each edge goes through its region's middle.

### Bugs, worst first

All four are numbers that are less true than README.md or NOTES.md promises, with no rejection.

1. **A flickering lamp lets a soft lens pass on horizontal edges.**
   - Input: five horizontal edges, dark above, with sigma 1.28 at the center and 1.3 at the corners. Row y of each region is multiplied by 1 + 0.03 sin(2πy / 25), as a rolling shutter would do.
   - Right: a rejection, or a failure. In steady light the center reads 1465, under the limit of 1500, and the lens fails. Rule 4 says that README.md gives the error for such edges, but it has only bands that cross the edge, and doesn't list flicker among what can give a wrong number.
   - Got: the center reads 1526, and the lens passes. With a period of 8 rows, sigma 1.4 reads 1433 for 1339.
   - Bands that cross a steep edge break README.md's 0.015 and 1.5% too. In a region 64 wide and 192 high, at 44.7° from the vertical, with sigma 0.5 and a period of 42, the MTF50 is 3561 for 3748, and item 100 is 0.208 for 0.291.
2. **Uneven light moves a soft edge by more than README.md says.**
   - Input: sigma 3 in a region 128 wide, with light that rises by 10% in 64 pixels toward the light side.
   - Right: within 3.5% of 625, and within 0.05 on the curve. README.md's row sets no limit on the blur or the region.
   - Got: 590, which is 5.5% low, and item 5 is 0.820 for 0.895. In 64 by 64, sigma 4 with the light falling reads 487 for 468, which is 4% high.
3. **A best focus isn't always within a micrometer.**
   - Input: a center edge whose sigma is the square root of 0.8² + ((p - 100) / 1000)², so its span is 1,200. The positions are -1,950 to 1,950 in steps of 390, which is under a third of that.
   - Right: 99 to 101, by README.md's "What's only tested".
   - Got: 96.
4. **A very soft arc breaks rule 4.** No real chart is likely to have one.
   - Input: sigma 20 on a radius of 162, bent around the light side, in a region 600 wide and 45 high.
   - Right: a reason, or a curve within 0.015. README.md admits to 0.016 for an arc whose rows curve back, as these do, but rule 4 has no such exception.
   - Got: item 7 is 0.028 for 0.000.

### For the owner to decide

Each of these follows a written rule or is a named gap, but can send out a faulty lens.

1. **A refused retake can leave a pass standing.** This is NOTES.md's open question, with a cost that it doesn't mention. Take a sixth, optional edge at top right with s of 6, and a glint on it at 0. The run passes. A clean retake at 0 shows that edge as `no_room`, so it's refused with "needs a retake with fewer rejected regions", and the run still passes. The ticket would accept it, and the run would be incomplete. No retake of that lens can be accepted there, unless it's spoiled again.
   - The refusal doesn't make order irrelevant, either. With a sound sixth, optional edge, hand over two photographs at 0, one with a glint on that edge and one with a glint at top left. The second is refused, and the run passes in that order but is incomplete in the other.
2. **A glint on an optional edge hides a tilt.** With a sixth, optional edge at bottom right that focuses at -30, the run fails. With a glint on it at 0, it passes. So does a run whose five optional horizontal edges show tilts of 80, with glints at 0 on the top two and no history.
3. **README.md's cure for `too_coarse` can pass a tilted lens.** The left corners focus at -13 and the right ones at 13. In steps of 10 the tilt is 26, and the run fails. With photographs at -80, 0 and 80, all are `too_coarse`. Add -10 and 10, "between those around its peak", and the tilt is 18 and the run passes.
4. **One shaken photograph can hide a tilt, and can't be retaken.** The corners focus at -12 and 12, so the run fails. Blur the photograph at 20 by a further sigma of 1. Every region is still measured, the tilt is 14 for 24, and the run passes.
5. **A retake can turn a failure into a pass, with no trace.** The judged photograph fails with top left at 1389, and has a glint on an optional edge. A retake reads 1442 there, and the run passes.
6. **The gaps that README.md lists do pass soft lenses.** Top left has to read 1406 to pass.
   - With 30% of its light in a fog of sigma 200, it reads 1847 for 1306.
   - With a tenth in a double image 18 pixels away, it reads 1500 for 1305.
   - Saturated at 34,000 with no noise, it reads 1772 for 1339, and with an unsharp mask, 1547.
   - Smudges, column patterns and waves moved it by up to 5%, which matters only near a limit.
   - An optional edge of sigma 2 fails its lens. One of sigma 40, with noise of 500, is `too_faint` and lets it pass.
7. **Noise gives a soft edge false fine detail.** README.md gives no bound for a noisy curve. With noise of 750, sigma 4 has a contrast of 0.09 where it should have none, and sigma 11 in a region 256 wide has 0.20. Their MTF50s are right.
8. **A null pixel pointer with a size that isn't zero crashes the bench,** as a dropped frame might give. README.md says that pointers aren't checked, but rule 7 says that no photograph crashes it.
