// Tests the built library as a C++ program sees it.
#include <cstdio>
#include <thread>

#include "camera.hpp"
#include "expect.hpp"
#include "inspection.hpp"

using sharpness::Inspection;

namespace {

const Lens sound = {1.2, 1.7, 1.7, 1.7, 1.7};

// It's within the default limits, and only its past gives it away.
const Lens slightly_knocked = {1.2, 1.7, 1.7, 2.15, 1.7};

// What optics says of a disc of blur on square pixels. It shares nothing with the library's method.
double true_contrast(double frequency, double radius) {
  const double pi = std::numbers::pi, x = 2 * pi * radius * frequency;
  auto sinc = [&](double f) { return std::sin(pi * f) / (pi * f); };
  return std::abs(2 * std::cyl_bessel_j(1, x) / x * sinc(frequency * std::cos(Camera::tilt)) *
                  sinc(frequency * std::sin(Camera::tilt)));
}

// A bench may ask either way, so the two have to agree.
bool has_verdict(const Inspection &inspection, sharpness_Verdict verdict) {
  return inspection.judgement().verdict == verdict &&
         inspection.passed() == (verdict == sharpness_Verdict_passed);
}

void curves_match_optics() {
  const Camera camera{.noise = 0};
  const Lens lens = {0.5, 1, 2, 4, 8};
  const Inspection inspection(camera.photo(camera.capture(lens)), camera.regions());
  EXPECT(inspection.records().size() == 10);
  for (size_t at = 0; at < 10; at++) {
    const auto &outcome = inspection.records()[at].outcome;
    EXPECT(outcome.kind == sharpness_Outcome_measured);
    const auto &edge = outcome.measured;
    EXPECT(edge.direction == (at % 2 ? sharpness_Direction_horizontal : sharpness_Direction_vertical));
    EXPECT(std::abs(true_contrast(edge.mtf50 / 10000.0, lens[at / 2]) - 0.5) < 0.005);
    for (int k = 1; k < sharpness_curve_size; k++) {
      const double truth = true_contrast(k / 200.0, lens[at / 2]);
      EXPECT(std::abs(edge.curve.data[k] - truth) < 0.01);
    }
  }
}

void history_reveals_a_small_knock() {
  const Camera camera;
  std::vector<sharpness_Earlier> history;
  const Inspection first(camera.photo(camera.capture(sound)), camera.regions());
  EXPECT(first.passed());
  first.add_to(history);

  const auto knocked = camera.capture(slightly_knocked);
  EXPECT(Inspection(camera.photo(knocked), camera.regions()).passed());
  const Inspection second(camera.photo(knocked), camera.regions(), history);
  EXPECT(has_verdict(second, sharpness_Verdict_failed));
  EXPECT(second.judgement().loss.value.place == sharpness_Place_bottom_left);
}

void each_of_the_benchs_own_limits_is_used() {
  const Camera camera;
  const auto pixels = camera.capture(slightly_knocked);
  std::vector<sharpness_Earlier> history;
  Inspection(camera.photo(camera.capture(sound)), camera.regions()).add_to(history);
  auto inspect = [&](sharpness_Limits limits) {
    return Inspection(camera.photo(pixels), camera.regions(), history, limits);
  };

  EXPECT(has_verdict(inspect({1, 100, 100, 100}), sharpness_Verdict_passed));
  EXPECT(has_verdict(inspect({3000, 100, 100, 100}), sharpness_Verdict_failed));
  EXPECT(has_verdict(inspect({1, 10, 100, 100}), sharpness_Verdict_failed));
  EXPECT(has_verdict(inspect({1, 100, 10, 100}), sharpness_Verdict_failed));
  EXPECT(has_verdict(inspect({1, 100, 100, 10}), sharpness_Verdict_failed));
}

void the_default_limits_are_the_readmes() {
  const auto limits = sharpness_default_limits();
  EXPECT(limits.min_center == 1500 && limits.max_softness == 50);
  EXPECT(limits.max_lopsidedness == 25 && limits.max_loss == 15);

  const Camera camera;
  const Lens faulty[] = {
      {2.4, 2.4, 2.4, 2.4, 2.4}, {1.2, 2.8, 2.8, 2.8, 2.8}, {1.2, 1.7, 1.7, 2.4, 1.7}};
  for (const auto &lens : faulty) {
    const Inspection inspection(camera.photo(camera.capture(lens)), camera.regions());
    EXPECT(has_verdict(inspection, sharpness_Verdict_failed));
  }
}

void a_visit_joins_the_history_with_its_own_verdict() {
  const Camera camera;
  auto without_a_corner = camera.regions();
  without_a_corner.resize(8);

  // The last two are sharper at the top left than the sound lens is, by more than it may lose.
  const struct {
    Lens lens;
    std::vector<sharpness_Region> regions;
    sharpness_Verdict verdict;
  } visits[] = {
      {sound, camera.regions(), sharpness_Verdict_passed},
      {{1.2, 1.3, 1.7, 1.7, 2.6}, camera.regions(), sharpness_Verdict_failed},
      {{1.2, 1.3, 1.3, 1.3, 1.3}, without_a_corner, sharpness_Verdict_incomplete},
  };

  std::vector<sharpness_Earlier> history;
  for (const auto &visit : visits) {
    const Inspection inspection(camera.photo(camera.capture(visit.lens)), visit.regions, history);
    EXPECT(has_verdict(inspection, visit.verdict));
    const size_t start = history.size();
    inspection.add_to(history);
    EXPECT(history.size() == start + visit.regions.size());
    for (size_t at = 0; at < visit.regions.size(); at++) {
      const auto &[reading, verdict] = history[start + at];
      const auto &edge = inspection.records()[at].outcome.measured;
      EXPECT(verdict == visit.verdict && reading.place == visit.regions[at].place);
      EXPECT(reading.direction == edge.direction && reading.mtf50 == edge.mtf50);
    }
  }

  // Only the visit that passed set a standard, so the repaired lens has lost nothing.
  const Inspection repaired(camera.photo(camera.capture(sound)), camera.regions(), history);
  EXPECT(repaired.passed() && repaired.judgement().loss.is_some);
  EXPECT(repaired.judgement().loss.value.percent == 0);
}

void one_result_counts_anywhere_in_a_long_history() {
  const Camera camera;
  const auto pixels = camera.capture(sound);
  const sharpness_Earlier poor = {{sharpness_Place_center, sharpness_Direction_vertical, 1500},
                                  sharpness_Verdict_passed};
  for (size_t at : {0, 10, 50'000, 99'999}) {
    std::vector<sharpness_Earlier> history(100'000, poor);
    EXPECT(Inspection(camera.photo(pixels), camera.regions(), history).passed());
    history[at].reading.mtf50 = 4000;
    const Inspection inspection(camera.photo(pixels), camera.regions(), history);
    EXPECT(has_verdict(inspection, sharpness_Verdict_failed));
  }
}

void a_rejected_region_keeps_its_place_and_blocks_a_pass() {
  const Camera camera;
  auto regions = camera.regions();
  regions[3].area.x = INT64_MAX;
  const Inspection inspection(camera.photo(camera.capture(sound)), regions);
  EXPECT(has_verdict(inspection, sharpness_Verdict_incomplete));
  for (size_t at = 0; at < regions.size(); at++) {
    const auto &record = inspection.records()[at];
    EXPECT(record.region.area.x == regions[at].area.x && record.region.place == regions[at].place);
    EXPECT((record.outcome.kind == sharpness_Outcome_rejected) == (at == 3));
  }
  EXPECT(sharpness::describe_rejection(inspection.records()[3].outcome.rejected) ==
         "the region isn't wholly inside the photograph");

  regions[3].is_optional = true;
  EXPECT(Inspection(camera.photo(camera.capture(sound)), regions).passed());
}

void a_sensor_that_saturates_early_gives_the_last_reason() {
  static_assert(sharpness_Rejection_blemished == 10 && sharpness_Rejection_saturated == 11);
  const Camera camera;
  auto pixels = camera.capture(sound);
  for (auto &value : pixels) value = std::min<uint16_t>(value, 2200);
  const Inspection inspection(camera.photo(pixels), camera.regions());
  EXPECT(has_verdict(inspection, sharpness_Verdict_incomplete));
  for (const auto &record : inspection.records()) {
    EXPECT(record.outcome.kind == sharpness_Outcome_rejected);
    EXPECT(record.outcome.rejected == sharpness_Rejection_saturated);
  }
}

void bad_arguments_throw_and_the_program_carries_on() {
  const Camera camera;
  const auto pixels = camera.capture(sound);
  const auto photo = camera.photo(pixels);
  auto regions = camera.regions();
  const sharpness_Earlier zeroed[1] = {};
  EXPECT(is_refused([&] { Inspection(sharpness_Photo{}, regions); }));
  EXPECT(is_refused([&] { Inspection(photo, regions, zeroed); }));
  EXPECT(is_refused([&] { Inspection(photo, regions, {}, {1500, 101, 25, 15}); }));
  EXPECT(is_refused([&] { sharpness::describe_rejection(200); }));
  regions[0].place = 5;
  EXPECT(is_refused([&] { Inspection(photo, regions); }));
  EXPECT(!Inspection(photo, {}).passed());
  EXPECT(Inspection(photo, camera.regions()).passed());
}

// Sound arguments, whose regions are too small to take any time.
struct Arguments {
  static constexpr uint16_t pixel = 100;
  sharpness_Photo photo = {{&pixel, 1}, 1, 1, 1, 0, 4095};
  std::vector<sharpness_Region> regions{3};
  std::vector<sharpness_Earlier> earlier{4, {{0, 0, 2000}, sharpness_Verdict_passed}};
  sharpness_Limits limits = sharpness_default_limits();

  void operator()() const { Inspection(photo, regions, earlier, limits); }
};

void a_refusal_names_the_first_value_out_of_range() {
  Arguments arguments;
  arguments.limits.max_loss = 101;
  EXPECT(is_refused_for("limits.max_loss", arguments));
  arguments.earlier[3].reading.mtf50 = 0;
  EXPECT(is_refused_for("earlier[3].reading.mtf50", arguments));
  arguments.earlier[1].verdict = 3;
  EXPECT(is_refused_for("earlier[1].verdict", arguments));
  arguments.regions[2].place = 7;
  EXPECT(is_refused_for("regions[2].place", arguments));
  arguments.regions[1].place = 7;
  EXPECT(is_refused_for("regions[1].place", arguments));
}

// Asks the library itself, without the wrapper.
bool library_accepts(const Arguments &arguments) {
  sharpness::detail::Heap memory;
  sharpness_ReportOrBadPhoto result;
  return sharpness_try_inspect(&memory.heap, &arguments.photo,
                               {arguments.regions.data(), arguments.regions.size()},
                               {arguments.earlier.data(), arguments.earlier.size()},
                               &arguments.limits, &result) == sharpness_RETURNED;
}

void each_field_is_named_just_when_the_library_would_refuse_it() {
  std::vector<int64_t> values = {INT64_MIN, -1, 9'999, 10'000, 10'001, INT64_MAX};
  for (int byte = 0; byte < 256; byte++) values.push_back(byte);

  Arguments arguments;
  auto try_values = [&](const std::string &name, auto &field) {
    const auto sound_value = field;
    for (int64_t value : values) {
      field = value;
      EXPECT(library_accepts(arguments) ? !is_refused(arguments) : is_refused_for(name, arguments));
    }
    field = sound_value;
  };

  try_values("regions[0].area.x", arguments.regions[0].area.x);
  try_values("regions[0].area.y", arguments.regions[0].area.y);
  try_values("regions[0].area.width", arguments.regions[0].area.width);
  try_values("regions[0].area.height", arguments.regions[0].area.height);
  try_values("regions[0].place", arguments.regions[0].place);
  try_values("earlier[0].reading.place", arguments.earlier[0].reading.place);
  try_values("earlier[1].reading.direction", arguments.earlier[1].reading.direction);
  try_values("earlier[2].reading.mtf50", arguments.earlier[2].reading.mtf50);
  try_values("earlier[3].verdict", arguments.earlier[3].verdict);
  try_values("limits.min_center", arguments.limits.min_center);
  try_values("limits.max_softness", arguments.limits.max_softness);
  try_values("limits.max_lopsidedness", arguments.limits.max_lopsidedness);
  try_values("limits.max_loss", arguments.limits.max_loss);

  for (int byte = 0; byte < 256; byte++) {
    sharpness::detail::Heap memory;
    sharpness_Text text;
    auto describe = [&] { sharpness::describe_rejection(byte); };
    const auto status = sharpness_try_describe_rejection(&memory.heap, byte, &text);
    EXPECT(status == sharpness_RETURNED ? !is_refused(describe)
                                        : is_refused_for("rejection", describe));
  }
}

void threads_can_share_a_photograph() {
  const Camera camera;
  const auto pixels = camera.capture(sound);
  const Inspection alone(camera.photo(pixels), camera.regions());
  std::vector<std::jthread> threads;
  for (int count = 0; count < 4; count++) {
    threads.emplace_back([&] {
      const Inspection together(camera.photo(pixels), camera.regions());
      for (size_t at = 0; at < 10; at++) {
        EXPECT(together.scores()[at].reading.mtf50 == alone.scores()[at].reading.mtf50);
      }
    });
  }
}

void a_12k_frame_with_many_regions_and_a_long_history() {
  const Camera camera{.width = 12288, .height = 6480};
  const auto pixels = camera.capture(sound);
  const Inspection first(camera.photo(pixels), camera.regions());
  std::vector<sharpness_Earlier> history;
  for (int visit = 0; visit < 10000; visit++) first.add_to(history);
  std::vector<sharpness_Region> regions;
  for (int at = 0; at < 1000; at++) regions.push_back(camera.regions()[at % 10]);

  const Inspection inspection(camera.photo(pixels), regions, history);
  EXPECT(inspection.passed() && inspection.records().size() == 1000);
}

void one_region_that_fills_a_12k_frame() {
  const Camera camera{.width = 12288, .height = 6480};
  std::vector<uint16_t> pixels;
  for (int y = 0; y < camera.height; y++) {
    for (int x = 0; x < camera.width; x++) {
      const double distance = (x - 6000 - 0.11 * y) / std::hypot(1, 0.11);
      pixels.push_back(uint16_t(std::lround(2000 + 1000 * std::erf(distance / std::sqrt(2)))));
    }
  }

  const sharpness_Region whole[] = {{{0, 0, camera.width, camera.height}, 0, false}};
  const Inspection inspection(camera.photo(pixels), whole);
  EXPECT(inspection.scores().size() == 1);
  EXPECT(std::abs(inspection.scores()[0].reading.mtf50 - 1874) < 5);  // A Gaussian of one pixel.
}

}  // namespace

int main() {
  curves_match_optics();
  history_reveals_a_small_knock();
  each_of_the_benchs_own_limits_is_used();
  the_default_limits_are_the_readmes();
  a_visit_joins_the_history_with_its_own_verdict();
  one_result_counts_anywhere_in_a_long_history();
  a_rejected_region_keeps_its_place_and_blocks_a_pass();
  a_sensor_that_saturates_early_gives_the_last_reason();
  bad_arguments_throw_and_the_program_carries_on();
  each_field_is_named_just_when_the_library_would_refuse_it();
  a_refusal_names_the_first_value_out_of_range();
  threads_can_share_a_photograph();
  a_12k_frame_with_many_regions_and_a_long_history();
  one_region_that_fills_a_12k_frame();
  std::puts("The C++ tests passed.");
}
