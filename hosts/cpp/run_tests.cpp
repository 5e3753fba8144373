// Tests a run through focus as a C++ program sees it.
#include <malloc.h>

#include <algorithm>
#include <array>
#include <cmath>
#include <numbers>
#include <thread>

#include "expect.hpp"
#include "inspection.hpp"

using sharpness::Inspection;
using sharpness::Run;
using sharpness::RunReport;

namespace {

// The position at which each sharpness_Place focuses.
using Focuses = std::array<int, 5>;

const Focuses level = {0, 0, 0, 0, 0}, moved = {23, 23, 23, 23, 23}, tilted = {0, -40, 40, -40, 40};

std::vector<sharpness_Region> five_regions() {
  std::vector<sharpness_Region> regions;
  for (sharpness_Place place = 0; place < 5; place++) {
    regions.push_back({{0, 64 * place, 64, 64}, place, false});
  }
  return regions;
}

// Photographs a column of five Gaussian edges, always into the same buffer.
struct Bench {
  std::vector<uint16_t> buffer = std::vector<uint16_t>(5 * 64 * 64);

  sharpness_Photo capture(const Focuses &focuses, int position) {
    const double angle = 5 * std::numbers::pi / 180;
    for (size_t at = 0; at < buffer.size(); at++) {
      const size_t place = at / (64 * 64);
      const double sigma = std::hypot(place == 0 ? 0.8 : 1.0, (position - focuses[place]) / 40.0);
      const double x = at % 64 - 31.5, y = at / 64 % 64 - 31.5;
      const double across = x * std::cos(angle) + y * std::sin(angle);
      buffer[at] = uint16_t(std::lround(25'000 + 15'000 * std::erf(across / sigma / std::sqrt(2))));
    }
    return {{buffer.data(), buffer.size()}, 64, 5 * 64, 64, 256, 65'000};
  }

  // A level lens, with one clipped pixel at a place.
  sharpness_Photo glinting(int position, sharpness_Place place) {
    const sharpness_Photo photo = capture(level, position);
    buffer[place * 64 * 64 + 100] = 65'000;
    return photo;
  }

  void step(Run &run, const Focuses &focuses, int first = -100, int last = 100) {
    for (int position = first; position <= last; position += 10) {
      run.add(position, capture(focuses, position));
    }
  }
};

// The report outlives its run, and the run outlives its regions.
RunReport report_on(const Focuses &focuses, int64_t max_tilt = 20,
                    std::span<const sharpness_Earlier> history = {},
                    const sharpness_Limits &limits = sharpness_default_limits()) {
  Run run(five_regions(), max_tilt, history, limits);
  Bench().step(run, focuses);
  return run.report();
}

// A bench may ask either way, so the two have to agree.
bool has_verdict(const RunReport &report, sharpness_Verdict verdict) {
  return report.verdict() == verdict && report.passed() == (verdict == sharpness_Verdict_passed);
}

bool passes_in_focus_at(const RunReport &report, int64_t position, size_t steps = 21) {
  auto is_there = [&](const sharpness_FocusRecord &record) {
    return record.best_focus.kind == sharpness_BestFocus_found &&
           record.best_focus.found == position && record.steps.size == steps;
  };
  return has_verdict(report, sharpness_Verdict_passed) &&
         std::ranges::count_if(report.records(), is_there) == 5;
}

void runs_and_single_photographs_share_a_history() {
  std::vector<sharpness_Earlier> history;
  report_on(level).add_to(history);
  EXPECT(history.size() == 5);

  Bench bench;
  const Inspection alone(bench.capture(moved, 0), five_regions(), history);
  EXPECT(alone.judgement().verdict == sharpness_Verdict_failed);
  EXPECT(alone.judgement().loss.value.percent == 19);
  alone.add_to(history);

  const RunReport report = report_on(moved, 20, history);
  EXPECT(passes_in_focus_at(report, 23) && report.judged()->position == 20);
  EXPECT(report.judged()->report.judgement.loss.value.percent == 1);
  report.add_to(history);
  EXPECT(history.size() == 15 && history.back().verdict == sharpness_Verdict_passed);
}

void a_tilted_lens_joins_the_history_as_failed() {
  const RunReport report = report_on(tilted);
  EXPECT(has_verdict(report, sharpness_Verdict_failed) && report.tilts().size() == 4);
  EXPECT(report.tilts()[0].micrometers.value == 80 && report.tilts()[0].is_over_limit);
  EXPECT(report.tilts()[1].micrometers.value == -80 && report.tilts()[1].is_over_limit);
  EXPECT(report.judged()->report.judgement.verdict == sharpness_Verdict_passed);

  std::vector<sharpness_Earlier> history;
  report.add_to(history);
  EXPECT(history.size() == 5);
  for (size_t at = 0; at < 5; at++) {
    EXPECT(history[at].verdict == sharpness_Verdict_failed && history[at].reading.place == at);
    EXPECT(std::abs(history[at].reading.mtf50 / (at == 0 ? 2343.0 : 1326.0) - 1) <= 0.005);
  }
}

// A bench may have stored the older reasons by number.
static_assert(sharpness_NoFocus_too_coarse == 4 && sharpness_NoFocus_unsteady == 5);

void a_photograph_that_reads_too_low_makes_a_run_unsteady() {
  Bench bench;
  Run run(five_regions(), 20);
  bench.step(run, level);
  run.add(15, bench.capture(level, 60));
  const RunReport report = run.report();
  EXPECT(has_verdict(report, sharpness_Verdict_incomplete) && !report.judged());
  for (const auto &record : report.records()) {
    EXPECT(record.best_focus.kind == sharpness_BestFocus_missing &&
           record.best_focus.missing == sharpness_NoFocus_unsteady);
  }
}

void the_benchs_own_limits_are_used() {
  EXPECT(has_verdict(report_on(tilted, 79), sharpness_Verdict_failed));
  EXPECT(has_verdict(report_on(tilted, 80), sharpness_Verdict_passed));
  EXPECT(has_verdict(report_on(tilted, 80, {}, {1500, 43, 25, 15}), sharpness_Verdict_failed));
}

void a_run_keeps_its_own_history_and_a_report_stays_as_it_was() {
  std::vector<sharpness_Earlier> history = {{{0, 0, 2300}, sharpness_Verdict_passed}};
  Run run(five_regions(), 20, history);
  history[0].reading.mtf50 = 9000;

  Bench bench;
  bench.step(run, level, 10, 100);
  const RunReport early = run.report();
  bench.step(run, level, -100, 0);
  EXPECT(passes_in_focus_at(run.report(), 0));
  EXPECT(has_verdict(early, sharpness_Verdict_incomplete) && !early.judged());
  EXPECT(early.records()[0].steps.size == 10);
  early.add_to(history);
  EXPECT(history.size() == 1);
}

// Asks the library itself, without the wrapper.
bool library_accepts(int64_t max_tilt) {
  sharpness::detail::Heap memory;
  const sharpness_Limits limits = sharpness_default_limits();
  sharpness_Run run;
  return sharpness_try_Run_new(&memory.heap, {}, {}, &limits, max_tilt, &run) == sharpness_RETURNED;
}

void a_run_names_a_value_out_of_range() {
  for (int64_t max_tilt : {INT64_MIN, int64_t(-1), int64_t(1'000'001), INT64_MAX}) {
    EXPECT(!library_accepts(max_tilt) && is_refused_for("max_tilt", [&] { Run({}, max_tilt); }));
  }
  for (int64_t max_tilt : {0, 1'000'000}) EXPECT(!is_refused([&] { Run({}, max_tilt); }));

  auto regions = five_regions();
  const sharpness_Earlier zeroed[1] = {};
  EXPECT(is_refused_for("limits.max_loss", [&] { Run(regions, -1, {}, {1500, 50, 25, 101}); }));
  EXPECT(is_refused_for("earlier[0].reading.mtf50", [&] { Run(regions, 20, zeroed); }));
  regions[2].place = 7;
  EXPECT(is_refused_for("regions[2].place", [&] { Run(regions, 20); }));
}

void a_run_carries_on_after_a_refusal() {
  Bench bench;
  Run run(five_regions(), 20);
  bench.step(run, level, -100, 0);
  const sharpness_Photo photo = bench.capture(level, 5);
  for (int64_t position : {int64_t(-50), int64_t(1'000'001), INT64_MIN, INT64_MAX}) {
    EXPECT(is_refused_for("position", [&] { run.add(position, photo); }));
  }
  sharpness_Photo narrow = photo;
  narrow.stride = 63;
  EXPECT(is_refused_for("the width and height", [&] { run.add(5, narrow); }));

  bench.step(run, level, 10, 100);
  EXPECT(passes_in_focus_at(run.report(), 0));
  run.add(5, bench.capture(level, 5));
  EXPECT(passes_in_focus_at(run.report(), 0, 22));
}

bool is_clipped(const sharpness_Step &step) {
  return step.outcome.kind == sharpness_StepOutcome_rejected &&
         step.outcome.rejected == sharpness_Rejection_clipped;
}

void a_spoiled_photograph_can_be_retaken() {
  Bench bench;
  Run run(five_regions(), 20);
  bench.step(run, level, -100, 0);
  run.add(10, bench.glinting(10, sharpness_Place_top_left));
  bench.step(run, level, 20, 100);
  const RunReport before = run.report();

  sharpness_Photo narrow = bench.capture(level, 10);
  narrow.stride = 63;
  EXPECT(is_refused_for("the width and height", [&] { run.add(10, narrow); }));
  EXPECT(is_refused_for("position 10 needs a retake",
                        [&] { run.add(10, bench.glinting(10, sharpness_Place_center)); }));
  EXPECT(is_clipped(run.report().records()[1].steps.data[11]));

  run.add(10, bench.capture(level, 10));
  EXPECT(passes_in_focus_at(run.report(), 0));
  EXPECT(has_verdict(before, sharpness_Verdict_incomplete));
  EXPECT(is_clipped(before.records()[1].steps.data[11]));

  for (int position : {10, 20}) {
    EXPECT(is_refused_for("position", [&] { run.add(position, bench.capture(level, position)); }));
    EXPECT(is_refused_for(
        "position", [&] { run.add(position, bench.glinting(position, sharpness_Place_center)); }));
  }
  EXPECT(passes_in_focus_at(run.report(), 0));
}

// The judged photograph's curves are the run's own until a report copies them.
void a_report_keeps_a_judged_photograph_that_was_retaken() {
  Bench bench;
  Run run(five_regions(), 20);
  run.add(0, bench.glinting(0, sharpness_Place_top_left));
  bench.step(run, level, -100, -10);
  bench.step(run, level, 10, 100);
  const RunReport before = run.report();
  bench.step(run, level, 0, 0);
  EXPECT(passes_in_focus_at(run.report(), 0) && before.judged()->position == 0);

  const auto &records = before.judged()->report.records;
  EXPECT(records.data[1].outcome.kind == sharpness_Outcome_rejected);
  EXPECT(records.data[0].outcome.measured.mtf50 == before.records()[0].peak.value.mtf50);
}

void threads_can_share_a_runs_report_and_have_runs_of_their_own() {
  Run shared(five_regions(), 20);
  Bench().step(shared, level);
  std::vector<std::jthread> threads;
  for (int count = 0; count < 4; count++) {
    threads.emplace_back([&] {
      for (int time = 0; time < 200; time++) EXPECT(passes_in_focus_at(shared.report(), 0));
      EXPECT(passes_in_focus_at(report_on(moved), 23));
    });
  }
}

size_t bytes_held() { return mallinfo2().uordblks + mallinfo2().hblkhd; }

void a_long_run_keeps_no_pixels() {
  Bench bench;
  const size_t before = bytes_held();
  Run run(five_regions(), 20);
  bench.step(run, level);
  const sharpness_Photo blurred = bench.capture(level, 100);
  for (int count = 0; count < 979; count++) run.add(1'000'000 - 1000 * count, blurred);
  EXPECT(passes_in_focus_at(run.report(), 0, 1000));

  // A region's pixels would take 8 KB, and its curve takes under 2.
  EXPECT(bytes_held() - before < 1000 * 5 * 4096);
}

void retakes_that_are_replaced_or_refused_are_freed() {
  Bench bench, other;
  Run run(five_regions(), 20);
  const sharpness_Photo spoiled = bench.glinting(0, sharpness_Place_top_left);
  const sharpness_Photo no_better = other.glinting(0, sharpness_Place_center);
  run.add(0, spoiled);
  const size_t before = bytes_held();
  for (int count = 0; count < 200; count++) {
    run.add(0, spoiled);
    EXPECT(is_refused([&] { run.add(0, no_better); }));
  }

  // Keeping either kind would take 200 times 8 KB.
  EXPECT(bytes_held() < before + 200 * 1024);
}

}  // namespace

int main() {
  runs_and_single_photographs_share_a_history();
  a_tilted_lens_joins_the_history_as_failed();
  a_photograph_that_reads_too_low_makes_a_run_unsteady();
  the_benchs_own_limits_are_used();
  a_run_keeps_its_own_history_and_a_report_stays_as_it_was();
  a_run_names_a_value_out_of_range();
  a_run_carries_on_after_a_refusal();
  a_spoiled_photograph_can_be_retaken();
  a_report_keeps_a_judged_photograph_that_was_retaken();
  threads_can_share_a_runs_report_and_have_runs_of_their_own();
  a_long_run_keeps_no_pixels();
  retakes_that_are_replaced_or_refused_are_freed();
  std::puts("The C++ tests of runs passed.");
}
