// The library for C++20: reports and runs that free themselves, and exceptions in place of aborts.
#pragma once

#include <new>
#include <span>
#include <stdexcept>
#include <string>
#include <vector>

#include "sharpness.h"

// The library's types are hidden from other shared objects, so what holds them has to be too.
#pragma GCC visibility push(hidden)

namespace sharpness {

namespace detail {

// Owns all that the library allocates for one call, or for one run.
struct Heap {
  sharpness_Heap heap{};

  Heap() = default;
  Heap(const Heap &) = delete;
  Heap &operator=(const Heap &) = delete;
  ~Heap() { sharpness_free_heap(&heap); }
};

inline void check(sharpness_TryStatus status) {
  switch (status) {
    case sharpness_RETURNED: return;
    case sharpness_OUT_OF_MEMORY: throw std::bad_alloc();
    // The library's own code doesn't panic, so an argument was outside its type's range.
    case sharpness_PANICKED: throw std::invalid_argument(sharpness_stopped());
    default: throw std::runtime_error(sharpness_stopped());
  }
}

// The library refuses a value that's out of range too, but can't say which one it was.
struct Range {
  int64_t low, high;

  void require(int64_t value, const char *name) const {
    if (value < low || value > high) refuse(value, name);
  }

  void require(int64_t value, const char *list, size_t at, const char *field) const {
    if (value < low || value > high) {
      refuse(value, std::string(list) + "[" + std::to_string(at) + "]." + field);
    }
  }

  [[noreturn]] void refuse(int64_t value, const std::string &name) const {
    throw std::invalid_argument(name + " is " + std::to_string(value) + ", but has to be from " +
                                std::to_string(low) + " to " + std::to_string(high));
  }
};

inline void check_ranges(std::span<const sharpness_Region> regions,
                         std::span<const sharpness_Earlier> earlier,
                         const sharpness_Limits &limits) {
  constexpr Range place{0, sharpness_Place_bottom_right};
  constexpr Range direction{0, sharpness_Direction_horizontal};
  constexpr Range verdict{0, sharpness_Verdict_passed};
  constexpr Range mtf50{1, 10'000}, percent{0, 100};

  for (size_t at = 0; at < regions.size(); at++) {
    place.require(regions[at].place, "regions", at, "place");
  }
  for (size_t at = 0; at < earlier.size(); at++) {
    place.require(earlier[at].reading.place, "earlier", at, "reading.place");
    direction.require(earlier[at].reading.direction, "earlier", at, "reading.direction");
    mtf50.require(earlier[at].reading.mtf50, "earlier", at, "reading.mtf50");
    verdict.require(earlier[at].verdict, "earlier", at, "verdict");
  }
  mtf50.require(limits.min_center, "limits.min_center");
  percent.require(limits.max_softness, "limits.max_softness");
  percent.require(limits.max_lopsidedness, "limits.max_lopsidedness");
  percent.require(limits.max_loss, "limits.max_loss");
}

template <class Describe, class Value>
std::string text_of(Describe describe, Value value) {
  Heap memory;
  sharpness_Text text;
  check(describe(&memory.heap, value, &text));
  return {text.data, text.size};
}

}  // namespace detail

inline std::string describe_rejection(sharpness_Rejection rejection) {
  detail::Range{0, sharpness_Rejection_saturated}.require(rejection, "rejection");
  return detail::text_of(sharpness_try_describe_rejection, rejection);
}

// The result of inspecting one photograph. It keeps none of its arguments, and what its methods
// return lasts as long as it does.
class Inspection {
 public:
  // Throws std::invalid_argument if the photograph is described wrongly, or a place, a limit or an
  // earlier result is out of range. The text names the first such value, as in `regions[2].place`.
  // A region that can't be measured just gets a rejected record.
  Inspection(const sharpness_Photo &photo, std::span<const sharpness_Region> regions,
             std::span<const sharpness_Earlier> earlier = {},
             const sharpness_Limits &limits = sharpness_default_limits()) {
    detail::check_ranges(regions, earlier, limits);
    sharpness_ReportOrBadPhoto result;
    detail::check(sharpness_try_inspect(&memory_.heap, &photo, {regions.data(), regions.size()},
                                        {earlier.data(), earlier.size()}, &limits, &result));
    if (result.kind == sharpness_ReportOrBadPhoto_failed) {
      throw std::invalid_argument(detail::text_of(sharpness_try_describe_bad_photo, result.failed));
    }
    report_ = result.ok;
  }

  bool passed() const { return report_.judgement.verdict == sharpness_Verdict_passed; }
  const sharpness_Judgement &judgement() const { return report_.judgement; }

  std::span<const sharpness_Record> records() const {
    return {report_.records.data, report_.records.size};
  }

  std::span<const sharpness_Score> scores() const {
    return {report_.judgement.scores.data, report_.judgement.scores.size};
  }

  // Adds this visit to a lens's history, to be passed as `earlier` next time.
  void add_to(std::vector<sharpness_Earlier> &history) const {
    for (const auto &score : scores()) {
      history.push_back({.reading = score.reading, .verdict = report_.judgement.verdict});
    }
  }

 private:
  detail::Heap memory_;
  sharpness_Report report_;
};

// The result of a run so far. It doesn't depend on the run once it's made, and what its methods
// return lasts as long as it does.
class RunReport {
 public:
  bool passed() const { return report_.verdict == sharpness_Verdict_passed; }
  sharpness_Verdict verdict() const { return report_.verdict; }

  std::span<const sharpness_FocusRecord> records() const {
    return {report_.records.data, report_.records.size};
  }

  std::span<const sharpness_Tilt> tilts() const { return {report_.tilts.data, report_.tilts.size}; }

  // The judged photograph's position and all that it would give alone, or null if none is judged.
  // The verdict in there is that photograph's, and not the run's.
  const sharpness_Judged *judged() const {
    return report_.judged.is_some ? &report_.judged.value : nullptr;
  }

  // Adds this visit to a lens's history. Call it on a run's last report only, since more
  // photographs can change the verdict.
  void add_to(std::vector<sharpness_Earlier> &history) const {
    const auto &added = report_.for_history;
    history.insert(history.end(), added.data, added.data + added.size);
  }

 private:
  friend class Run;

  explicit RunReport(const sharpness_Run &run) {
    detail::check(sharpness_try_Run_report(&memory_.heap, &run, &report_));
  }

  detail::Heap memory_;
  sharpness_RunReport report_;
};

// A run of photographs through focus. It copies its other arguments, but keeps no pixels.
// Several threads may ask for its report at once, but nothing else may use it during an `add`.
class Run {
 public:
  // Throws std::invalid_argument for a value that's out of range, and names it as Inspection does.
  // `max_tilt` is in micrometers.
  Run(std::span<const sharpness_Region> regions, int64_t max_tilt,
      std::span<const sharpness_Earlier> earlier = {},
      const sharpness_Limits &limits = sharpness_default_limits()) {
    detail::check_ranges(regions, earlier, limits);
    detail::Range{0, 1'000'000}.require(max_tilt, "max_tilt");
    detail::check(sharpness_try_Run_new(&memory_.heap, {regions.data(), regions.size()},
                                        {earlier.data(), earlier.size()}, &limits, max_tilt,
                                        &run_));
  }

  // If the photograph that's already at this position has a rejected region, this is a retake, and
  // takes its place whole. It has to have fewer rejected regions, or read just the same.
  //
  // Throws std::invalid_argument, and leaves the run as it was, if the position is out of range or
  // its photograph had every region measured, or if this one is described wrongly or is a retake
  // that's no better. If memory runs out while it's measuring, the run is lost, and each later call
  // throws std::runtime_error.
  void add(int64_t position, const sharpness_Photo &photo) {
    require_not_lost();
    sharpness_NothingOrRefusal result;
    const auto status = sharpness_try_Run_add(&memory_.heap, &run_, position, &photo, &result);
    is_lost_ = status != sharpness_RETURNED;
    detail::check(status);
    if (result.kind == sharpness_NothingOrRefusal_failed) {
      throw std::invalid_argument(detail::text_of(sharpness_try_describe_refusal, &result.failed));
    }
  }

  RunReport report() const {
    require_not_lost();
    return RunReport(run_);
  }

 private:
  // A call that stops frees its whole heap. A report has a heap of its own, so the library wouldn't
  // notice that it was reading freed memory.
  void require_not_lost() const {
    if (is_lost_) throw std::runtime_error("the run was lost when memory ran out");
  }

  detail::Heap memory_;
  sharpness_Run run_;
  bool is_lost_ = false;
};

}  // namespace sharpness

#pragma GCC visibility pop
