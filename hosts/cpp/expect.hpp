// What the test programs share.
#pragma once

#include <cstdio>
#include <cstdlib>
#include <stdexcept>
#include <string>

// Ends a test program if a condition is false. Unlike assert, it can't be compiled out.
#define EXPECT(condition)                                                      \
  do {                                                                         \
    if (!(condition)) {                                                        \
      std::fprintf(stderr, "%s:%d: failed: %s\n", __FILE__, __LINE__, #condition); \
      std::exit(1);                                                            \
    }                                                                          \
  } while (false)

template <class Call>
bool is_refused(Call call) {
  try {
    call();
  } catch (const std::invalid_argument &) {
    return true;
  }
  return false;
}

// Whether the call throws std::invalid_argument, with a text that begins with this name.
template <class Call>
bool is_refused_for(const std::string &name, Call call) {
  try {
    call();
  } catch (const std::invalid_argument &refusal) {
    if (std::string(refusal.what()).starts_with(name + " ")) return true;
    std::fprintf(stderr, "expected %s, but it said: %s\n", name.c_str(), refusal.what());
  }
  return false;
}
