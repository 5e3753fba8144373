// A small bench program. It checks one lens in four times, and keeps that lens's history itself.
#include <cinttypes>
#include <cstdio>

#include "camera.hpp"
#include "inspection.hpp"

namespace {

const char *const places[] = {"center", "top left", "top right", "bottom left", "bottom right"};
const char *const directions[] = {"vertical", "horizontal"};
const char *const verdicts[] = {"INCOMPLETE", "FAILED", "PASSED"};
const char *const faults[] = {"soft center", "soft corner", "lopsided", "softer than before"};

void print_worst(const char *name, const sharpness_WorstOrNone &worst) {
  if (!worst.is_some) return;
  std::printf("  %s %" PRId64 "%%, at %s\n", name, worst.value.percent, places[worst.value.place]);
}

void print_record(const sharpness_Record &record) {
  std::printf("  %-13s", places[record.region.place]);
  if (record.outcome.kind == sharpness_Outcome_rejected) {
    std::printf("rejected: %s\n", sharpness::describe_rejection(record.outcome.rejected).c_str());
    return;
  }

  const auto &edge = record.outcome.measured;
  std::printf("%-11sMTF50 %.2f cycles/pixel, contrast at 0.1 and 0.2: %.2f %.2f\n",
              directions[edge.direction], edge.mtf50 / 10000.0, edge.curve.data[20],
              edge.curve.data[40]);
}

void print_faults(const sharpness_Score &score) {
  for (auto fault : std::span(score.faults.data, score.faults.size)) {
    std::printf("  fault: %s, %s edge, %s\n", places[score.reading.place],
                directions[score.reading.direction], faults[fault]);
  }
}

void check_in(const char *occasion, const Camera &camera, const Lens &lens,
              std::vector<sharpness_Earlier> &history) {
  const auto pixels = camera.capture(lens);
  const sharpness::Inspection inspection(camera.photo(pixels), camera.regions(), history);
  inspection.add_to(history);

  std::printf("%s: %s\n", occasion, verdicts[inspection.judgement().verdict]);
  for (const auto &record : inspection.records()) print_record(record);
  print_worst("softness", inspection.judgement().softness);
  print_worst("lopsidedness", inspection.judgement().lopsidedness);
  print_worst("loss", inspection.judgement().loss);
  for (const auto &score : inspection.scores()) print_faults(score);
}

}  // namespace

int main() {
  const Lens sound = {1.2, 1.6, 1.7, 1.6, 1.7}, knocked = {1.25, 1.5, 2.1, 1.6, 2.6};
  std::vector<sharpness_Earlier> history;
  check_in("New", Camera{}, sound, history);
  check_in("Back from a shoot, overexposed", Camera{.exposure = 2}, knocked, history);
  check_in("Photographed again", Camera{}, knocked, history);
  check_in("Repaired", Camera{}, sound, history);
}
