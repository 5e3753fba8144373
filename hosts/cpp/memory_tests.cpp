// Tests that the wrapper frees all that a call allocates, and survives a lack of memory. It's linked
// with --wrap, which sends the library's allocations through the functions here.
#include <cstdint>
#include <cstdio>
#include <optional>

#include "camera.hpp"
#include "expect.hpp"
#include "inspection.hpp"

using sharpness::Inspection;
using sharpness::Run;

namespace {

int64_t allocations_left = INT64_MAX, blocks_held = 0;

bool has_memory() { return allocations_left-- > 0; }

void *counted(void *block) {
  if (block) blocks_held++;
  return block;
}

}  // namespace

extern "C" {

void *__real_malloc(size_t size);
void *__real_calloc(size_t count, size_t size);
void *__real_realloc(void *block, size_t size);
void __real_free(void *block);

void *__wrap_malloc(size_t size) { return has_memory() ? counted(__real_malloc(size)) : nullptr; }

void *__wrap_calloc(size_t count, size_t size) {
  return has_memory() ? counted(__real_calloc(count, size)) : nullptr;
}

void *__wrap_realloc(void *block, size_t size) {
  if (!block) return __wrap_malloc(size);
  return has_memory() ? __real_realloc(block, size) : nullptr;
}

void __wrap_free(void *block) {
  if (block) blocks_held--;
  __real_free(block);
}

}  // extern "C"

namespace {

const Camera camera;

void a_report_holds_its_memory_until_it_ends(const sharpness_Photo &photo) {
  {
    const Inspection inspection(photo, camera.regions());
    EXPECT(inspection.passed() && blocks_held > 0);
  }
  EXPECT(blocks_held == 0);
}

void a_refusal_leaks_nothing() {
  try {
    Inspection(sharpness_Photo{}, camera.regions());
    EXPECT(false);
  } catch (const std::invalid_argument &) {
    EXPECT(blocks_held == 0);
  }
}

void memory_can_run_out_at_any_allocation(const sharpness_Photo &photo) {
  const sharpness_Region region[] = {camera.regions()[0]};
  allocations_left = INT64_MAX;
  const int64_t mtf50 = Inspection(photo, region).scores()[0].reading.mtf50;
  const int64_t needed = INT64_MAX - allocations_left;
  EXPECT(needed > 0);

  for (int64_t allowed = 0; allowed <= needed; allowed++) {
    allocations_left = allowed;
    try {
      EXPECT(Inspection(photo, region).scores()[0].reading.mtf50 == mtf50);
      EXPECT(allowed == needed);
    } catch (const std::bad_alloc &) {
      EXPECT(allowed < needed);
    }
    EXPECT(blocks_held == 0);
  }
}

template <class Call>
bool is_lost(Call call) {
  try {
    call();
  } catch (const std::runtime_error &error) {
    return std::string(error.what()) == "the run was lost when memory ran out";
  }
  return false;
}

void a_run_can_run_out_of_memory_at_any_allocation() {
  const sharpness_Region region[] = {camera.regions()[0]};
  std::vector<std::vector<uint16_t>> captures;
  for (double blur : {2.0, 1.3, 1.2, 1.3, 2.0}) {
    captures.push_back(camera.capture({blur, 2, 2, 2, 2}));
  }

  int64_t times_lost = 0, times_kept = 0;
  for (int64_t allowed = 0;; allowed++) {
    EXPECT(blocks_held == 0);
    allocations_left = allowed;
    std::optional<Run> run;
    size_t added = 0;
    try {
      run.emplace(region, 20);
      for (; added < 5; added++) run->add(10 * added, camera.photo(captures[added]));
      EXPECT(run->report().judged()->position == 20);
      break;
    } catch (const std::bad_alloc &) {
      allocations_left = INT64_MAX;
    }
    if (!run) continue;

    // A report that fails leaves the run whole. An add that fails loses it, and it then says so.
    if (added == 5) {
      EXPECT(run->report().judged()->position == 20);
      times_kept++;
    } else {
      EXPECT(is_lost([&] { run->report(); }));
      EXPECT(is_lost([&] { run->add(99, camera.photo(captures[0])); }));
      times_lost++;
    }
  }

  allocations_left = INT64_MAX;
  EXPECT(blocks_held == 0 && times_lost > 0 && times_kept > 0);
}

}  // namespace

int main() {
  const auto pixels = camera.capture({1.2, 1.7, 1.7, 1.7, 1.7});
  a_report_holds_its_memory_until_it_ends(camera.photo(pixels));
  a_refusal_leaks_nothing();
  memory_can_run_out_at_any_allocation(camera.photo(pixels));
  a_run_can_run_out_of_memory_at_any_allocation();
  std::puts("The C++ memory tests passed.");
}
