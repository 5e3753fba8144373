# sharpness

When a cinema lens comes back from a shoot, the rental house needs to know whether it has been knocked out of alignment. This library answers that for a bench program in C++, from photographs of a test chart.

The bench gives it a photograph, some regions that each hold one tilted edge, and the lens's earlier results. The library measures how much contrast each edge keeps at each level of detail, or says why it can't. It then compares the center, the four corners and the lens's past, and gives a verdict of passed, failed or incomplete. From a run of photographs through focus, it can also tell a tilted lens from one that's only out of focus. The bench keeps the camera and the rental records.

This page uses a few terms throughout.

- An edge's **curve**, or MTF, is its contrast at each level of detail. Item k is the contrast at k / 200 cycles per pixel.
- Its **MTF50** is the detail at which contrast has fallen to half, in cycles per 10,000 pixels. A sharper lens has a higher one.
- Its **sigma** is the standard deviation of its blur, in pixels. A sigma of 1 gives an MTF50 of 1874.
- Its **step** is the difference between its light and dark sides.

## Run the example

This is [hosts/cpp/example.cpp](hosts/cpp/example.cpp). It draws its own photographs of a tilted lens, which passes from one photograph and fails a run through focus.

```cpp
#include <cmath>
#include <cstdio>

#include "inspection.hpp"

// Stands in for the camera. It draws five tilted edges, each 64 by 64, one below another. The lens
// has been knocked, so its left corners focus at -15 micrometers and its right ones at 15.
std::vector<uint16_t> capture(int position) {
  std::vector<uint16_t> pixels;
  for (int focus : {0, -15, 15, -15, 15}) {
    const double sigma = std::hypot(0.9, (position - focus) / 40.0);
    for (int y = -32; y < 32; y++) {
      for (int x = -32; x < 32; x++) {
        const double across = 0.996 * x + 0.087 * y;
        pixels.push_back(uint16_t(25000 + 15000 * std::erf(across / sigma / std::sqrt(2.0))));
      }
    }
  }
  return pixels;
}

sharpness_Photo photo_of(const std::vector<uint16_t> &pixels) {
  return {.pixels = {pixels.data(), pixels.size()}, .width = 64, .height = 320, .stride = 64,
          .black_level = 256, .white_level = 65000};
}

int main() {
  const char *places[] = {"center", "top left", "top right", "bottom left", "bottom right"};
  const char *verdicts[] = {"incomplete", "failed", "passed"};

  // Each is {x, y, width, height}, its place in the frame, and whether it's optional.
  const sharpness_Region regions[] = {
      {{0, 0, 64, 64}, sharpness_Place_center, false},
      {{0, 64, 64, 64}, sharpness_Place_top_left, false},
      {{0, 128, 64, 64}, sharpness_Place_top_right, false},
      {{0, 192, 64, 64}, sharpness_Place_bottom_left, false},
      {{0, 256, 64, 64}, sharpness_Place_bottom_right, false},
  };
  std::vector<sharpness_Earlier> history;  // This lens's earlier results, which the bench keeps.

  // Inspect one photograph.
  const sharpness::Inspection inspection(photo_of(capture(0)), regions, history);
  for (const auto &[region, outcome] : inspection.records()) {
    const std::string result = outcome.kind == sharpness_Outcome_measured
                                   ? "MTF50 " + std::to_string(outcome.measured.mtf50)
                                   : sharpness::describe_rejection(outcome.rejected);
    std::printf("%s: %s\n", places[region.place], result.c_str());
  }
  std::printf("One photograph: %s\n", verdicts[inspection.judgement().verdict]);

  // Make a run through focus, which allows a tilt of up to 20 micrometers.
  sharpness::Run run(regions, 20, history);
  for (int position = -100; position <= 100; position += 10) {
    run.add(position, photo_of(capture(position)));
  }
  const sharpness::RunReport report = run.report();
  for (const auto &tilt : report.tilts()) {
    if (!tilt.micrometers.is_some) continue;
    std::printf("tilt from %s: %d micrometers\n", places[tilt.top], int(tilt.micrometers.value));
  }
  std::printf("A run through focus: %s\n", verdicts[report.verdict()]);

  report.add_to(history);  // For the next visit. An Inspection has add_to too.
}
```

Build and run it from this folder, with `stet` and a C++20 compiler.

```sh
stet release sharpness.stet --lib c -o dist/c
cc -O2 -c dist/c/sharpness_rt.c -o dist/rt.o
cc -O2 -c dist/c/sharpness_try.c -o dist/try.o
c++ -std=c++20 -O2 -Idist/c hosts/cpp/example.cpp dist/rt.o dist/try.o dist/c/libsharpness.a -pthread -o dist/example
dist/example
```

The example prints this.

```text
center: MTF50 2082
top left: MTF50 1922
top right: MTF50 1922
bottom left: MTF50 1922
bottom right: MTF50 1922
One photograph: passed
tilt from top left: 30 micrometers
tilt from top right: -30 micrometers
A run through focus: failed
```

Your own bench includes [hosts/cpp/inspection.hpp](hosts/cpp/inspection.hpp) and links in the same way, and dist/c/sharpness.h describes each type. Keep a history for each lens and setup, which means the same camera, aperture, focal length and chart.

[A longer demo](hosts/cpp/bench.cpp) builds in the same way too. It checks one lens in four times, with a simulated camera: new, overexposed, knocked and repaired. It then makes two runs through focus, one after the focus has moved and one after a tilt. `stet prove` checks the proofs, and `stet test --scripts` runs the tests, the example and the demo.

### The verdict

A lens fails if an MTF50 breaks one of these limits. Pass your own as a fourth argument, since the defaults are only a starting point. [NOTES.md](NOTES.md) has the finer rules.

| Limit | What it bounds | Default |
|---|---|---|
| `min_center` | The center's MTF50 | 1500 |
| `max_softness` | How far a corner is below the center | 50% |
| `max_lopsidedness` | How far a corner is below the sharpest other corner | 25% |
| `max_loss` | How far a place is below its best on a visit that passed | 15% |

A lens that breaks no limit passes if its required regions, its center and its four corners were measured. It's incomplete if one of those is missing, or if even an optional edge may be too soft or hazy to measure. A lens that breaks a limit has failed, whatever is missing.

Once all five places have passed in a direction, on one visit or over several, a lens is incomplete unless all five are measured that way again, even if their regions are optional. So a bench that drops a direction has to leave out that direction's history.

### A run through focus

One photograph can pass a lens that's tilted about its center, and fail a sound one that's slightly out of focus. A run finds the position at which each region is in focus, compares opposite corners, and judges the photograph that's nearest the center's focus.

Positions are in micrometers. So is `max_tilt`, which is the run's second argument, can be from 0 to 1,000,000 and has no default. Your own limits can be a fourth argument. You can add the photographs in any order, and reuse their buffer. The report has these parts.

- `records()` has each region's MTF50 or rejection at each position, its peak, and its best focus or the reason that it has none. The best focus is midway between the two positions at which the MTF50 crosses 80% of the peak.
- `tilts()` has four: vertical and then horizontal edges, each from top left and then from top right. Each is the bottom corner's best focus minus the top corner's, if both have one, and is marked if its size is over `max_tilt`.
- `judged()` has the judged photograph's position and all that it would give alone, or is null if no center region has a best focus. The verdict in there is that photograph's, and `verdict()` is the run's.

A run fails if the judged photograph fails or a tilt is marked. Otherwise it passes if that photograph passes, every region that any photograph measured has a best focus, even an optional one, and those measured in the judged photograph have it in the same direction. Otherwise it's incomplete. You can ask for a report at any time and then add more, but add only the last one to the history. A run keeps under 2 KB for each region of each photograph.

**A chart or a sensor that isn't square to the lens's axis reads as tilt,** and can as easily cancel a real one. So can a mount that isn't seated. Square the bench with a lens that you trust, and leave room in `max_tilt` for what remains.

## What's proved

The compiler proves each of these for every input. They hold of one photograph:

- A lens never passes with a required region unmeasured, or without its center and four corners measured in one direction.
- A lens never passes without its five places measured in each direction in which all five have passed before.
- A lens never passes while any region, even an optional one, is rejected as `no_room` or `uneven_sides`. That a very soft or hazy edge gets one of those reasons is only tested.
- There's exactly one record for each region, in the order supplied.
- A region with a pixel at or beyond the levels that you give is never measured. Nor is an edge whose contrast is estimated at under 5% of the range, or whose angle is estimated at under 2° from either axis. Making those estimates is only tested.
- A region is called too small, outside the photograph or clipped exactly when that's the first thing wrong with it.
- A lens fails exactly when the measured MTF50s break a limit. It passes whenever they don't, and none of the rules above forbids it.
- There's one score for each place and direction that was measured, from its softest edge. Its percentages and faults follow exactly from the measured MTF50s and the history, and so does the worst of each kind.
- Earlier visits that failed or were incomplete change no verdict.
- Adding to a lens's history never makes a photograph pass that didn't. A new photograph of a lens that's near a limit may still fall on either side of it.
- No photograph or region makes the library panic or loop forever. That doesn't cover running out of memory, or a bad pointer from the bench.

These hold of a run:

- A run never passes unless its judged photograph would pass alone.
- A region has a best focus only if it was seen to fall to 80% of its peak, or less, on both sides. The first photograph that does so on each side is its fall.
- No best focus comes from readings in which one beyond a fall exceeds the fall's own by more than a twentieth of the peak. Nor does one come from a step to a fall that's over half the distance from the first photograph between the falls to the last.
- A run never passes while a region that any of its photographs measured has no best focus. A photograph that a retake replaced no longer counts.
- A run never passes if two edges of one direction, at opposite corners, have best focuses more than `max_tilt` apart. A pass has a tilt for both diagonals in at least one direction. An optional edge that no photograph measured is in no tilt, so it can hide one.
- A run fails exactly when the judged photograph fails or a tilt is over the limit. Otherwise it passes exactly when that photograph passes, each region that any photograph measured has a best focus, and those measured in the judged one have it in the same direction.
- There's exactly one record for each region, in the order supplied, with what it read at each position, lowest first. Its peak, its best focus or reason, the tilts and their marks, and the choice of the judged photograph follow exactly from those readings.
- The judged photograph's report is just what inspecting it alone would give.
- A photograph is refused exactly when its position is out of range, it's described wrongly, or it [can't replace](#retaking-a-photograph) the one at its position.
- A refusal leaves the run as it was. So nothing that a refused retake shows counts against the lens.
- A photograph in which every region was measured is never replaced.
- A run that accepted retakes has just the report of one that was handed only the last photograph at each position.
- The same photographs, retakes included, give the same report in any order, as long as none is refused. If one is, order can change the verdict: of two equally spoiled photographs at one position, the first stays.
- What a run gives for the history is the judged photograph's readings under the run's verdict. Visits that didn't pass change no run's verdict, and adding to the history never makes a run pass that didn't.
- Starting a run, adding to it and reporting on it never panic or loop forever, apart from running out of memory.

The proofs take each edge's measured MTF50 and direction as given, and stop at the C interface. None says that a good edge is measured, that its number is right, or that the C++ wrapper hands things on faithfully. Nor does any say that a best focus or a tilt is the lens's true one. A wide gap across a peak, or a slightly shaken photograph, can make a tilt read too small, and let the lens pass.

## What's only tested

All of the test images are synthetic. No photograph through a real lens has been tried. The tests check these things, which no proof covers:

- That a good edge is measured, and its curve is true, within [the limits below](#limits).
- That a noisy, ragged, dusty, striped, cramped or saturated edge is rejected, as is one that hasn't leveled off where the reading stops or that overshoots by over 6%, and that each of those has the right reason.
- That a lens with Gaussian blurs fails when its true sharpness is 2% beyond a limit, and passes when it's 2% within them all.
- The default limits, the order of the scores, and which place is named when two tie for the worst.
- The C++ wrapper: its verdict, limits and history, which value it names as out of range, that it leaks nothing, and that it throws if any allocation fails.
- Calls from several threads at once, and a 12K frame with 1,000 regions.
- That a best focus is within a micrometer of the truth, for a noiseless Gaussian blur that grows alike on both sides. That's where it reads above 80% of its peak over a span of 48 to 60 micrometers, in steps of under a third of that. On a span of 1,200, one was off by 4 micrometers. If a lens blurs faster on one side, its best focus won't be at its peak.
- Which reason a run gives for refusing a photograph, and its text. That the C++ wrapper hands on a run's limits and history, that a run of 1,000 photographs keeps no pixels, and that a retake frees what it replaces and leaves earlier reports alone.

## Getting good measurements

### The photograph and its edges

The photograph is one channel, with no gamma, sharpening or Bayer pattern. Pass the sensor's own values, since scaling up 8-bit ones hides how coarse they are. With under half a level of noise, a step needs 400 levels, and a very soft edge, or one at a slope of 2 in 3, may need more. Give the levels at which the sensor really clips, since only some saturation below the white level is noticed. Tilt the edges by about 5°. An edge may bend, but an arc with a radius under 100 pixels is `ragged`.

An edge can be as sharp as a sigma of 0.2 pixels and still be measured, as on a sensor with no low-pass filter. Give such an edge 64 rows or more, and a tilt of 3° to 13°. If it crosses only a column or two, it can read far too low, or now and then be taken for a bad column. Under a sigma of about 0.19, its contrast is still over a half at one cycle per pixel, so it has no MTF50 and is `sharpened`. Noise or an awkward tilt can bring that on at 0.2. Under about 0.05 it's a bare staircase, and may be `ragged`, as may one under 0.3 whose slope is near 1 in 2 or 1 in 1.

A stripe along the edge is `blemished` by either of two limits. Each rises by 3 times the noisier side's noise, once the rows are averaged. For a horizontal edge, swap columns and rows.

- **A sensor's column** may be lighter or darker than the other columns are, at the same distances from the edge, by 5% of the step. Mend a bad one, or move the region off it.
- **A line on the chart** may make the profile across the edge fall back by 4% of the step, within 4 pixels, since a lens's own profile only rises. That distance is a quarter of how far out the edge is read, so it's more for a soft edge and less for a cramped one.

### Choosing the steps

Make one long run in fine steps with a sound lens of each kind, at the aperture that you'll test. Find the narrowest span of positions over which any region reads above 80% of its peak, which is usually the center's. Step by a quarter of that span or less, since three photographs have to lie within it. Go on each way until every region, even an optional one, has fallen to 80%, and further by as much as a lens's focus may have moved or tilted. A region's fall, on each side of its peak, is the first photograph that reads 80% of the peak or less. Steps needn't be even, but keep them fine from each region's one fall to its other. Only the step to a fall is checked, so a wide gap across the peak goes unseen, and moved a best focus by up to 8 micrometers for a span of 60. It does no harm to go so far that the edges are rejected.

| A region has no best focus, as | What to do |
|---|---|
| `needs_lower` or `needs_higher` | Add photographs beyond that end of the run. |
| `too_coarse` | Add photographs between each of its falls and the next photograph toward the peak, and ask again, since a new one may become the fall. It needs three between the falls, and the step to each fall can be at most half the distance from the first of those to the last. Filling in even steps from one fall to the other, a quarter of the span or less, always does it. |
| `interrupted` | Mend the rejection that its record shows before the fall, and [retake that photograph](#retaking-a-photograph). If you only stepped from above 80% straight to a blur with `no_room`, add photographs between the two, as for `too_coarse`. |
| `never_measured` | Look at its rejections. The run may be far from focus, or the region may be off its edge. |
| `unsteady` | Steady the bench and the light, and make a new run. A reading beyond a fall exceeds the fall's own by over a twentieth of the peak, as when one photograph is shaken. The readings can't say which is wrong, and a photograph with every region measured can't be replaced. |

**A smaller shake goes unseen, and can still hide part of a tilt.** For Gaussian corners with a span of 60 micrometers, the most that one shaken photograph was found to hide is 3 micrometers in steps of 2, 7 in steps of 10, and 9 in steps of 12 or 15. So in steps of 10, a tilt of 27 can be given as 20. With twice the span and twice the steps it's twice as much, and several shakes can hide more. Leave room for that in `max_tilt`.

### Retaking a photograph

If a photograph has a rejected region, for any reason and even an optional one, go back to its position and hand another to `add`. Do it at once or later, even after asking for a report.

The retake takes the old photograph's place for every region, so the report is what it would be if you had handed that one over in the first place. A report that you took earlier doesn't change. In these cases `add` throws and the old photograph stays:

- The old one had every region measured. Such a photograph is never replaced.
- The retake is described wrongly. Try again.
- The retake has as many rejected regions as the old one, or more, and doesn't read exactly the same. Otherwise two spoiled photographs could each replace the other, and their order would decide the report. Mend what spoiled it, and try again. It needn't be perfect, so a region that's always rejected doesn't keep you from retaking a glint.

## Limits

### How true a curve is

These errors are without noise, up to half a cycle per pixel. Beyond that, a curve can be off by 0.1, or more for the sharpest edges.

| The edge | Its curve | Its MTF50 |
|---|---|---|
| A Gaussian blur of sigma 0.45 to 2 pixels, at any tilt and position | Within 0.015 | Within 1.5% |
| The same near the region's middle, at up to 13° | Within 0.005 | Within 0.5% |
| A sigma of 0.2 to 0.45, over 64 rows or more, at 3° to 13° | Within 0.01 | Within 4% |
| A sigma of 0.3, over fewer rows or at another tilt | Off by 0.04 in the worst case found | Off by 8% there |
| A sigma of 0.2 to 0.3 likewise, if it isn't rejected | Off by 0.12 in the worst case found, which is 32 rows at just over 2° | 25% too low there, and up to 10% too high near a slope of 1 in 3 |
| The first of those, at up to 25°, with a step of only 400 levels | Within 0.015 | Within 1.5% |
| A sigma of 2 to 20, with 400 levels or more, if it isn't rejected | Within 0.015 | |
| A double image up to 6 pixels away, with 16 pixels of room | Within 0.015 | Where the curve only just dips to a half, it can jump to the next dip |
| An arc with a sigma of 0.45 to 2, at any tilt, if it isn't rejected | Within 0.015 | |
| An arc so soft that its rows curve back before they clear the blur | Off by 0.016 with a sigma of 37 on a radius of 236, and by 0.028 with 20 on 162 | |
| An arc of radius over 100 pixels, over 64 rows, at up to 10° | Within 0.005 | Within 0.5% |
| A disc of radius 0.5 to 8 pixels, at 5° | Within 0.01 | Where the true contrast is within 0.005 of a half |
| Light that changes by 10% in 64 pixels in any direction, on a 4:1 chart, with a sigma of 0.45 to 2 in a region of 64 by 64 | Within 0.05 | Within 3.5% |
| The same light on a softer edge | Off by 0.075 at a sigma of 3 | Off by 5.6% there |
| A lamp that flickers by 3%, in bands that cross an edge at up to 18° | Within 0.015 | Within 1.5% |
| The same bands across a nearly diagonal edge | Off by 0.08 in the worst case found | 5% too low in the worst case found |
| Diffraction that cuts off at 0.4 cycles per pixel | Within 0.04, or 0.06 with little room | Too high, by up to 4% or 6% |
| A haze of sigma up to 4, with 16 pixels of room | Within 0.01 | |
| A wider haze, if it isn't rejected | Too high, by up to about the haze's share of the light | Too high |

**Those soft arcs miss rule 4 of [NOTES.md](NOTES.md),** which promises a curve within 0.015 or a reason. An arc of sigma 20, on a radius of 162, gets a curve that's off by 0.028 and no reason.

Noise adds to these errors. Near the most that's allowed, a Gaussian edge's MTF50 scatters by about 3% or less for a sigma of 0.6 or more, by up to 5% for a sigma of 0.3, and by up to 6% for the sharpest edges. A hazy edge's scattered by 5%, with noise of 700 on a step of 30,000. Noise also gives a soft edge fine detail that isn't there, and noise of 750 gave a sigma of 11 a false contrast of 0.3.

### Wrong numbers that aren't rejected

These can give a wrong number with no rejection. The first five flatter the lens, and the rest can err either way, so any could let a soft one pass.

- **A haze that's much wider than the region,** as from fogged glass, only lowers the edge's step. With 30% of the light in a haze of sigma 200, an MTF50 is 41% too high.
- **A double image or a haze beyond what's read,** with under 15% of the light, can't be told from uneven light. A tenth of the light, 18 pixels away, makes an MTF50 21% too high.
- **Saturation below the white level that you give** is noticed only when over half of the light side's outer 4 columns hold the region's highest value, and the dark side has 2 levels of noise. So it goes unseen in a cleaner image, if one pixel anywhere in the region is higher, if the top value differs from pixel to pixel (as after a flat-field correction), if the sensor rolls off gradually, or if half or less of that side saturates. Losing the top fifth of the step then makes an MTF50 32% too high.
- **Crushed blacks** above the black level that you give are never noticed. A corner with a sigma of 1.4 and a step from 10,000 to 40,000 reads 1339, and its lens fails. With every value under 16,000 raised to 16,000, it reads 1772 and the lens passes, as it does with noise of 100 too. Give the level at which the camera really clips, so that such a region is `clipped`, and expose the dark side above it.
- **Sharpening that leaves little fringe** looks like a sharper lens. An unsharp mask of amount 1 and sigma 0.8, on a blur of sigma 0.8, makes it 33% too high. Turn sharpening off in the camera.
- **A smudge that's too faint to reject.** Up to 10 pixels across, on 64 clean rows, it makes an MTF50 up to 6% too low or 3% too high at 5°. Near a slope of 1 in 3, one read 8% too high and another 10% too low. Noise hides darker ones, and fewer rows make each count for more.
- **A soft shadow,** as from dust on the sensor, read 8% too high when it was 50 pixels across. Keep the sensor clean.
- **A column that's too faint to reject** moves an MTF50 by up to 5% over 64 rows at 3° or more, and by up to 12% over 32 rows at 2.2°.
- **A sensor's fixed column pattern** isn't counted as noise. Columns whose gains scatter by 0.5% move an MTF50 by up to about 4% on a 4:1 chart, over 64 rows at 5°, and by up to 13% with fewer rows and less tilt or on a fainter chart. On a 4:3 chart, a quarter of such patterns are `blemished`.
- **A line that's too faint to reject,** up to 2 pixels wide and at least 4 sigmas from the edge, moves an MTF50 by up to 12%.
- **A line that's closer than that** can't be told from the lens's own blur if the profile still rises, however dark the line is. The worst found made an MTF50 37% too high or 67% too low. Use a chart with no ruled borders.
- **A flickering lamp's bands that lie along the edge,** as a rolling shutter gives on a horizontal one, go unseen unless they break a limit for stripes. A flicker of 3%, in bands 8 or more rows apart, hardly ever does, and made an MTF50 up to 13% too high or 6% too low. Use a steady lamp.
- **A wavy edge that isn't wavy enough to be ragged,** which is up to about 0.3 of the blur's sigma to each side. Near 14° its curve can be off by 0.13, and its MTF50 can be 4% too low or 2% too high. At 5°, a slight wave put a curve off by 0.04.

### Verdicts that can mislead

In each of these, every edge that's measured has its true number, and the verdict follows the rules. The limits are the defaults, and `max_tilt` is 20.

- **A glint can raise a standard.** Say that a corner has an edge that reads 1874 and an optional one that reads 1500, so it's scored at 1500. If a glint gets the optional edge rejected, the lens still passes, and 1874 becomes that corner's standard. Later clean visits then fail for a loss of 20%. Make such an edge required, or don't add a visit to the history when a region that's usually measured was rejected. If one is there already, drop it.
- **A softer edge hides another's loss.** Only the softest edge at a place is scored. If one edge stays at 1562 while another there loses 41% and reads 1389, the loss is given as 12%, and the lens passes. Use one region for each place and direction, or keep each record's MTF50 and compare those yourself.
- **A twisted field has no tilt.** Only opposite corners are compared. If top left and bottom right focus at 40 and the others at -40, both tilts are 0. The corners are scored at 1326, and with no history the run passes. Compare neighboring corners' best focuses yourself, from `records()`.
- **On a curved field, a micrometer can fail a sound lens.** With corners that focus 30 beyond the center, in steps of 12, moving the center's focus from 7 to 6 has the photograph at 0 judged in place of the one at 12. The corners go from 1846 to 1557, and the run fails for a loss of 16%. On every visit, add a photograph at the center's best focus, and then ask for the report again.
- **A refused retake leaves a pass standing.** Say that an optional edge is too soft to measure, and has a glint in the judged photograph. It's excused, and the run passes. A clean retake shows it as `no_room`, but is refused as no better, so the run still passes. With the clean photograph in the first place, it would be incomplete. Make that region required, or start a new run whenever a clean retake is refused.
- **An accepted retake leaves no trace of the old photograph,** even if that one broke a limit. Keep the earlier report if you need a record of it.

### What's checked at run time

A place, a limit or an earlier result that's outside its range is caught on the way in. The wrapper throws `std::invalid_argument` for it, with a text such as "regions[2].place is 7, but has to be from 0 to 4". If several are wrong it names the first, taking regions, then earlier results, then limits. It throws the same type for a photograph that's described wrongly, and `std::bad_alloc` if memory runs out. The plain C function `sharpness_inspect` aborts on a value out of range or a lack of memory.

Nothing can check that a pointer leads to as many items as its size says. **A null pixel pointer with a size that isn't zero crashes the bench,** so check for a dropped frame before you hand it over.

A run checks the same values when it starts, and then `max_tilt`. `add` throws `std::invalid_argument` for a position that's out of range, a photograph that's described wrongly, or one that [can't replace](#retaking-a-photograph) the one at its position, and the run carries on. If memory runs out while `add` is measuring, it throws `std::bad_alloc` and the run is lost, so each later call on it throws `std::runtime_error`. If it runs out in `report`, the run is unharmed. Several threads may ask for one run's report at once, but nothing checks that none is using it during an `add`.
