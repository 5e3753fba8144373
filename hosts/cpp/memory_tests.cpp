// Tests that the wrapper frees all that a call allocates, and survives a lack of memory. It's linked
// with --wrap, which sends the library's allocations through the functions here.
#include <cstdint>
#include <cstdio>

#include "camera.hpp"
#include "expect.hpp"
#include "inspection.hpp"

using sharpness::Inspection;

namespace {

int64_t allocations_left = INT64_MAX, blocks_held = 0;

bool has_memory() { return allocations_left-- > 0; }

void *counted(void *block) {
  if (block) blocks_held++;
  return block;
}

}  // namespace

extern "C" {

void *__real_malloc(size_t size);
void *__real_calloc(size_t count, size_t size);
void *__real_realloc(void *block, size_t size);
void __real_free(void *block);

void *__wrap_malloc(size_t size) { return has_memory() ? counted(__real_malloc(size)) : nullptr; }

void *__wrap_calloc(size_t count, size_t size) {
  return has_memory() ? counted(__real_calloc(count, size)) : nullptr;
}

void *__wrap_realloc(void *block, size_t size) {
  if (!block) return __wrap_malloc(size);
  return has_memory() ? __real_realloc(block, size) : nullptr;
}

void __wrap_free(void *block) {
  if (block) blocks_held--;
  __real_free(block);
}

}  // extern "C"

namespace {

const Camera camera;

void a_report_holds_its_memory_until_it_ends(const sharpness_Photo &photo) {
  {
    const Inspection inspection(photo, camera.regions());
    EXPECT(inspection.passed() && blocks_held > 0);
  }
  EXPECT(blocks_held == 0);
}

void a_refusal_leaks_nothing() {
  try {
    Inspection(sharpness_Photo{}, camera.regions());
    EXPECT(false);
  } catch (const std::invalid_argument &) {
    EXPECT(blocks_held == 0);
  }
}

void memory_can_run_out_at_any_allocation(const sharpness_Photo &photo) {
  const sharpness_Region region[] = {camera.regions()[0]};
  allocations_left = INT64_MAX;
  const int64_t mtf50 = Inspection(photo, region).scores()[0].reading.mtf50;
  const int64_t needed = INT64_MAX - allocations_left;
  EXPECT(needed > 0);

  for (int64_t allowed = 0; allowed <= needed; allowed++) {
    allocations_left = allowed;
    try {
      EXPECT(Inspection(photo, region).scores()[0].reading.mtf50 == mtf50);
      EXPECT(allowed == needed);
    } catch (const std::bad_alloc &) {
      EXPECT(allowed < needed);
    }
    EXPECT(blocks_held == 0);
  }
}

}  // namespace

int main() {
  const auto pixels = camera.capture({1.2, 1.7, 1.7, 1.7, 1.7});
  a_report_holds_its_memory_until_it_ends(camera.photo(pixels));
  a_refusal_leaks_nothing();
  memory_can_run_out_at_any_allocation(camera.photo(pixels));
  std::puts("The C++ memory tests passed.");
}
