// Stands in for the bench's camera. It photographs five tilted dark squares through a lens that
// spreads each point of light into a disc, onto square pixels.
#pragma once

#include <algorithm>
#include <array>
#include <cmath>
#include <numbers>
#include <random>
#include <vector>

#include "sharpness.h"

// The radius of the blur in pixels, for each sharpness_Place.
using Lens = std::array<double, 5>;

// The position in micrometers at which each sharpness_Place is in focus.
using Focuses = std::array<int, 5>;

// The blurs with the camera at a position. Each 25 micrometers out of focus blurs by a pixel.
inline Lens defocused(Lens lens, const Focuses &focuses, int position) {
  for (size_t place = 0; place < 5; place++) {
    lens[place] = std::hypot(lens[place], (position - focuses[place]) / 25.0);
  }
  return lens;
}

struct Camera {
  int width = 1920, height = 1080;
  double exposure = 1;
  double noise = 10;

  static constexpr double tilt = 5 * std::numbers::pi / 180;
  static constexpr int half_square = 80, black = 64, white = 4095;

  std::vector<uint16_t> capture(const Lens &lens) const {
    std::vector<uint16_t> pixels(size_t(width) * height, level(1, 0));
    std::minstd_rand random(1);
    std::normal_distribution<double> normal;
    const int extent = half_square + 40;
    for (sharpness_Place place = 0; place < 5; place++) {
      auto [middle_x, middle_y] = middle_of(place);
      for (int y = -extent; y < extent; y++) {
        for (int x = -extent; x < extent; x++) {
          pixels[size_t(middle_y + y) * width + middle_x + x] =
              level(light_on_pixel(x, y, lens[place]), noise * normal(random));
        }
      }
    }
    return pixels;
  }

  sharpness_Photo photo(const std::vector<uint16_t> &pixels) const {
    return {.pixels = {pixels.data(), pixels.size()}, .width = width, .height = height,
            .stride = width, .black_level = black, .white_level = white};
  }

  // The right side and then the bottom of each square.
  std::vector<sharpness_Region> regions() const {
    std::vector<sharpness_Region> regions;
    for (sharpness_Place place = 0; place < 5; place++) {
      auto [x, y] = middle_of(place);
      regions.push_back({{x + half_square - 32, y - 48, 64, 96}, place, false});
      regions.push_back({{x - 48, y + half_square - 32, 96, 64}, place, false});
    }
    return regions;
  }

 private:
  std::array<int, 2> middle_of(sharpness_Place place) const {
    const int left = 150, top = 150, right = width - 150, bottom = height - 150;
    const std::array<int, 2> middles[] = {
        {width / 2, height / 2}, {left, top}, {right, top}, {left, bottom}, {right, bottom}};
    return middles[place];
  }

  uint16_t level(double light, double error) const {
    const double value = black + exposure * (600 + 1800 * light) + error;
    return uint16_t(std::clamp<long>(std::lround(value), 0, white));
  }

  // The share of a disc that's past an edge, when its middle is `distance` past it.
  static double disc_share(double distance, double radius) {
    const double t = distance / radius;
    if (std::abs(t) >= 1) return t > 0;
    return 0.5 + (std::asin(t) + t * std::sqrt(1 - t * t)) / std::numbers::pi;
  }

  // Averages 8 by 8 points of the pixel.
  static double light_on_pixel(int x, int y, double radius) {
    double total = 0;
    for (int point = 0; point < 64; point++) {
      const double px = x + (point % 8 - 3.5) / 8, py = y + (point / 8 - 3.5) / 8;
      const double across = px * std::cos(tilt) + py * std::sin(tilt);
      const double down = py * std::cos(tilt) - px * std::sin(tilt);
      total += 1 - disc_share(half_square - std::abs(across), radius) *
                       disc_share(half_square - std::abs(down), radius);
    }
    return total / 64;
  }
};
