#include <cmath>
#include <cstdio>

#include "inspection.hpp"

// Stands in for the camera. It draws five tilted edges, each 64 by 64, one below another. The lens
// has been knocked, so its left corners focus at -15 micrometers and its right ones at 15.
std::vector<uint16_t> capture(int position) {
  std::vector<uint16_t> pixels;
  for (int focus : {0, -15, 15, -15, 15}) {
    const double sigma = std::hypot(0.9, (position - focus) / 40.0);
    for (int y = -32; y < 32; y++) {
      for (int x = -32; x < 32; x++) {
        const double across = 0.996 * x + 0.087 * y;
        pixels.push_back(uint16_t(25000 + 15000 * std::erf(across / sigma / std::sqrt(2.0))));
      }
    }
  }
  return pixels;
}

sharpness_Photo photo_of(const std::vector<uint16_t> &pixels) {
  return {.pixels = {pixels.data(), pixels.size()}, .width = 64, .height = 320, .stride = 64,
          .black_level = 256, .white_level = 65000};
}

int main() {
  const char *places[] = {"center", "top left", "top right", "bottom left", "bottom right"};
  const char *verdicts[] = {"incomplete", "failed", "passed"};

  // Each is {x, y, width, height}, its place in the frame, and whether it's optional.
  const sharpness_Region regions[] = {
      {{0, 0, 64, 64}, sharpness_Place_center, false},
      {{0, 64, 64, 64}, sharpness_Place_top_left, false},
      {{0, 128, 64, 64}, sharpness_Place_top_right, false},
      {{0, 192, 64, 64}, sharpness_Place_bottom_left, false},
      {{0, 256, 64, 64}, sharpness_Place_bottom_right, false},
  };
  std::vector<sharpness_Earlier> history;  // This lens's earlier results, which the bench keeps.

  // Inspect one photograph.
  const sharpness::Inspection inspection(photo_of(capture(0)), regions, history);
  for (const auto &[region, outcome] : inspection.records()) {
    const std::string result = outcome.kind == sharpness_Outcome_measured
                                   ? "MTF50 " + std::to_string(outcome.measured.mtf50)
                                   : sharpness::describe_rejection(outcome.rejected);
    std::printf("%s: %s\n", places[region.place], result.c_str());
  }
  std::printf("One photograph: %s\n", verdicts[inspection.judgement().verdict]);

  // Make a run through focus, which allows a tilt of up to 20 micrometers.
  sharpness::Run run(regions, 20, history);
  for (int position = -100; position <= 100; position += 10) {
    run.add(position, photo_of(capture(position)));
  }
  const sharpness::RunReport report = run.report();
  for (const auto &tilt : report.tilts()) {
    if (!tilt.micrometers.is_some) continue;
    std::printf("tilt from %s: %d micrometers\n", places[tilt.top], int(tilt.micrometers.value));
  }
  std::printf("A run through focus: %s\n", verdicts[report.verdict()]);

  report.add_to(history);  // For the next visit. An Inspection has add_to too.
}
