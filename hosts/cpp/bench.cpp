// A small bench program. It checks one lens in four times from one photograph, and then twice from
// a run through focus. It keeps that lens's history itself.
#include <cinttypes>
#include <cstdio>

#include "camera.hpp"
#include "inspection.hpp"

namespace {

const char *const places[] = {"center", "top left", "top right", "bottom left", "bottom right"};
const char *const directions[] = {"vertical", "horizontal"};
const char *const verdicts[] = {"INCOMPLETE", "FAILED", "PASSED"};
const char *const faults[] = {"soft center", "soft corner", "lopsided", "softer than before"};
const char *const no_focus[] = {"never measured", "interrupted by a rejection",
                                "needs lower positions", "needs higher positions",
                                "needs finer steps", "unsteady, so make a new run"};
static_assert(std::size(no_focus) == sharpness_NoFocus_unsteady + 1);

void print_worst(const char *name, const sharpness_WorstOrNone &worst) {
  if (!worst.is_some) return;
  std::printf("  %s %" PRId64 "%%, at %s\n", name, worst.value.percent, places[worst.value.place]);
}

void print_record(const sharpness_Record &record) {
  std::printf("  %-13s", places[record.region.place]);
  if (record.outcome.kind == sharpness_Outcome_rejected) {
    std::printf("rejected: %s\n", sharpness::describe_rejection(record.outcome.rejected).c_str());
    return;
  }

  const auto &edge = record.outcome.measured;
  std::printf("%-11sMTF50 %.2f cycles/pixel, contrast at 0.1 and 0.2: %.2f %.2f\n",
              directions[edge.direction], edge.mtf50 / 10000.0, edge.curve.data[20],
              edge.curve.data[40]);
}

void print_faults(const sharpness_Score &score) {
  for (auto fault : std::span(score.faults.data, score.faults.size)) {
    std::printf("  fault: %s, %s edge, %s\n", places[score.reading.place],
                directions[score.reading.direction], faults[fault]);
  }
}

void print_judgement(const sharpness_Judgement &judgement) {
  print_worst("softness", judgement.softness);
  print_worst("lopsidedness", judgement.lopsidedness);
  print_worst("loss", judgement.loss);
  for (const auto &score : std::span(judgement.scores.data, judgement.scores.size)) {
    print_faults(score);
  }
}

void check_in(const char *occasion, const Camera &camera, const Lens &lens,
              std::vector<sharpness_Earlier> &history) {
  const auto pixels = camera.capture(lens);
  const sharpness::Inspection inspection(camera.photo(pixels), camera.regions(), history);
  inspection.add_to(history);

  std::printf("%s: %s\n", occasion, verdicts[inspection.judgement().verdict]);
  for (const auto &record : inspection.records()) print_record(record);
  print_judgement(inspection.judgement());
}

void print_focus(const sharpness_FocusRecord &record) {
  std::printf("  %-13s", places[record.region.place]);
  if (record.best_focus.kind == sharpness_BestFocus_missing) {
    std::printf("no best focus: %s\n", no_focus[record.best_focus.missing]);
    return;
  }

  const auto &peak = record.peak.value;
  std::printf("%-11speak MTF50 %.2f cycles/pixel, best focus at %" PRId64 " um\n",
              directions[peak.direction], peak.mtf50 / 10000.0, record.best_focus.found);
}

void print_tilt(const sharpness_Tilt &tilt) {
  if (!tilt.micrometers.is_some) return;
  std::printf("  tilt from %s to %s, %s edges: %" PRId64 " um%s\n", places[tilt.top],
              places[tilt.bottom], directions[tilt.direction], tilt.micrometers.value,
              tilt.is_over_limit ? ", over the limit" : "");
}

void run_through_focus(const char *occasion, const Camera &camera, const Lens &lens,
                       const Focuses &focuses, std::vector<sharpness_Earlier> &history) {
  const int64_t max_tilt = 20;
  sharpness::Run run(camera.regions(), max_tilt, history);
  for (int position = -100; position <= 100; position += 10) {
    run.add(position, camera.photo(camera.capture(defocused(lens, focuses, position))));
  }
  const sharpness::RunReport report = run.report();
  report.add_to(history);

  std::printf("%s: %s\n", occasion, verdicts[report.verdict()]);
  for (const auto &record : report.records()) print_focus(record);
  for (const auto &tilt : report.tilts()) print_tilt(tilt);
  if (const auto *judged = report.judged()) {
    std::printf("  judged the photograph at %" PRId64 " um\n", judged->position);
    print_judgement(judged->report.judgement);
  }
}

}  // namespace

int main() {
  const Lens sound = {1.2, 1.6, 1.7, 1.6, 1.7}, knocked = {1.25, 1.5, 2.1, 1.6, 2.6};
  std::vector<sharpness_Earlier> history;
  check_in("New", Camera{}, sound, history);
  check_in("Back from a shoot, overexposed", Camera{.exposure = 2}, knocked, history);
  check_in("Photographed again", Camera{}, knocked, history);
  check_in("Repaired", Camera{}, sound, history);
  run_through_focus("A run, after the focus has moved", Camera{}, sound, {33, 33, 33, 33, 33},
                    history);
  run_through_focus("A run, after a tilt", Camera{}, sound, {0, -20, 20, -20, 20}, history);
}
