# Notes

## Open questions
Today's program misses three of the rules below, in cases that README.md describes. Should the program change, or the rules?
- **Rule 4.** An arc with a sigma of 20, on a radius of 162, gets a curve that's off by 0.028 and no reason.
- **Rule 7.** A null pixel pointer with a size that isn't zero crashes the bench.
- **Rule 11.** Of two equally spoiled photographs at one position, the second is refused, so their order can change the verdict.

## Rules that must always hold
1. A lens never passes with a required region unmeasured, or without its center and four corners compared, even where their regions are optional. It needs all five in one direction, and in each direction in which all five have passed before, on one visit or over several.
2. I get exactly one record for each region, in the order that I supplied them.
3. An edge that's clipped, too faint or too close to the pixel axes gives me a reason, and never a number.
4. I get an edge's true contrast curve or a reason, whichever way the edge faces and wherever it lies in its region. That's to within 0.015, up to half a cycle per pixel, for a clean, evenly lit, unsharpened edge, straight or an arc, however few levels it has, whose blur has a sigma of at least 0.45 pixels and ends within half of what's read. README.md gives the error for other edges.
5. A lens whose measured edges are softer or more lopsided than my limits allow never passes, and one within them isn't failed.
6. A knocked lens never becomes its own standard. A photograph or a run that didn't pass sets none, and no earlier result helps either to pass.
7. No photograph or region crashes my bench program.
8. A lens never passes while any region, optional or not, is rejected as `no_room` or `uneven_sides`. The lens itself can cause those.
9. A run never passes unless its judged photograph would pass alone, every region that any of its photographs measured has a best focus, and no tilt is over my limit.
10. A region has a best focus only if it was seen to fall on both sides of its peak. None comes from readings that rise again beyond a fall, or from too wide a step to one, by README.md's limits.
11. The order in which I hand over a run's photographs changes nothing.
12. Once a retake is accepted, the report is just what it would be if I had handed that one over in the first place. A photograph that's refused changes nothing in the run.
13. A photograph in which every region was measured is never replaced.

In a run through focus, rules 1, 5 and 8 apply to the judged photograph only, since the others are out of focus on purpose. A tilt over my limit fails a run too.

## Other rules

### Rejecting an edge
A region gets the first of these reasons that applies.
- `too_small`: a side is under 32 pixels.
- `outside_photo`: any of it is outside the photograph. It isn't trimmed to fit.
- `clipped`: even one pixel is at or beyond the black or the white level, so the bench has to mend hot and dead pixels first.
- `too_faint`: the step is under 5% of the range, under 20 times the noise, or under 300 times the noise once the rows are averaged. With under half a level of noise, as in a very clean 8-bit image, it also needs 400 levels.
- `no_room`: some row has under 8 pixels, or under 4 blur widths, on a side of the edge. So a very soft lens needs larger regions.
- `ragged`: the edge strays from a smooth curve by more than noise explains, or it's a tighter arc than README.md allows. A gentler bend from distortion is followed. An edge with a sigma of about 0.35 or less seems to weave as it passes from pixel to pixel, and isn't ragged if it's smooth once the weave that such a Gaussian blur would have is taken out.
- `too_close_to_axis`: it's under 2° from an axis.
- `in_step_with_pixels`: its slope, such as 1 in 2 or 1 in 1, leaves gaps of over a third of a pixel in the profile.
- `blemished`: a pixel that's read is lighter or darker than the other rows are at that distance from the edge, by over a tenth of the step plus 6 times the noisier side's noise. That catches dust, hot pixels and the corner of a mark.
- `uneven_sides`: the step near the edge is over 15% away from the step between the region's sides, or it still changes by over 2.5% between the last two quarters of what's read. That catches steeply uneven light, and a haze that's still rising there.
- `sharpened`: the step just beside the edge overshoots by over 6%, counting both sides, or its contrast rises above 1.1, or never falls to a half.
- `too_faint` again, for the edges with under half a level of noise whose curves 400 levels don't keep true. One that's within 0.25° of a slope of 2 in 3 needs 1,000 levels. A soft one needs 300 levels times the square root of its blur width, unless its curve stays within 0.015 of zero from 3 times its MTF50 to half a cycle per pixel.
- `saturated`, by README.md's test for saturation below the white level.
- `blemished` again, by README.md's two limits for a stripe along the edge. Both apply to what's read, once the light is evened out between rows. A column's offset is averaged over all of the region's rows, so one that's bad or read for only part of its length counts for that part. The profile is averaged over a sixteenth of the distance that's read, which is usually a pixel.

### Measuring
- An edge is vertical or horizontal by the axis that it's nearest to, and either side may be the lighter.
- Light is read out to 16 pixels or 8 blur widths from the edge, whichever is more, if the region has room. It counts in full for half of that, though the finest detail is only read as far out as the profile changes by more than noise explains. A wider haze isn't counted.
- Light that changes along the edge is evened out. Light that changes across it isn't, since it looks like a haze.
- The curve includes the blur of the sensor's pixels, so results from different cameras can't be compared.
- Regions may overlap or repeat. A region's place is taken on trust, wherever it lies, so one area can be given as all five places.

### Judging
- A place's standard counts until the bench drops it, even if it was too good.
- A place with several edges in one direction is judged by its softest, even if that one is optional. So corners are compared with the center's softest edge.
- Vertical and horizontal edges are never compared with each other, so an anamorphic lens can pass.
- A value that's exactly at its limit is allowed. Percentages are rounded up, and a tie for the worst goes to the first place measured.
- An optional region that's rejected is excused, unless rule 8 names its reason. That includes `too_faint`, though the lens can cause it, as with a blur of sigma 40 or more in a noisy 64-pixel region.
- A place that has no earlier pass in that direction has no loss, and that doesn't block a pass.

### A run through focus
- A region's peak is its highest MTF50, at the lowest position on a tie, and its direction is the one that it has there.
- A straight line from each fall to its neighbor toward the peak gives the position that crosses 80%. The best focus is rounded to the nearest micrometer, a half going lower, and nothing is rounded before that.
- A region with no best focus gets the first of these reasons that applies.
  - `never_measured`: no photograph measured it.
  - `interrupted`: going either way, a rejection comes before the fall, or before the run's end if there's no fall.
  - `needs_lower`, then `needs_higher`: the run ends on that side before the fall.
  - `too_coarse`, by README.md's limits. The falls don't count among the photographs that lie between them.
  - `unsteady`, by README.md's limit. Rejections beyond a fall are skipped.
- With several regions at a corner, optional or not, a tilt is the difference of greatest size, the positive one on a tie. One that's over `max_tilt` fails a run even when no photograph is judged.
- The judged photograph is the one nearest the exact mean of the center regions' best focuses, in both directions together, the lower on a tie.
- A run with no judged photograph adds nothing to the history.
- A run copies its regions, earlier results and limits when it starts, so later changes to the history don't reach it.
- A retake can itself be retaken if it has a rejected region. When its rejected regions are counted against the old photograph's, optional ones count like the others, and it doesn't matter which regions they are.
- A photograph is refused for a position out of range, then for a position whose photograph had every region measured, then for its description, and then for being a retake that's no better.
