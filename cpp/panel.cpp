// Works out a 40-dye panel's bleed table from made-up tubes of 100,000 cells. It fails if the shares
// aren't near the true ones, or if that takes over twice as long as sorting the tubes.
#include <algorithm>
#include <chrono>
#include <cstdio>
#include <random>

#include "gating.hpp"

namespace {

constexpr int dye_count = 40, cell_count = 100'000;
constexpr float top = 262143;  // The highest reading of an 18-bit detector.

double true_share(int dye, int channel) {
  return dye == channel ? 1 : 0.3 / ((channel - dye) * (channel - dye));
}

// Every second cell is stained, and about half of those are too bright for the detector.
std::vector<float> measure_tube(int dye) {
  std::minstd_rand random(dye + 1);
  std::uniform_real_distribution<float> noise(50, 250), brightness(0.1 * top, 1.9 * top);
  std::vector<float> readings;
  readings.reserve(cell_count * dye_count);
  for (int cell = 0; cell < cell_count; cell++) {
    float glow = cell % 2 * brightness(random);
    for (int channel = 0; channel < dye_count; channel++)
      readings.push_back(std::min<float>(top, glow * true_share(dye, channel) + noise(random)));
  }
  return readings;
}

template <class Action>
double milliseconds(Action action) {
  auto start = std::chrono::steady_clock::now();
  action();
  return std::chrono::duration<double, std::milli>(std::chrono::steady_clock::now() - start).count();
}

}  // namespace

int main() {
  gating::Plan plan;
  gating::BleedRequest request;
  request.top = top;
  for (int dye = 0; dye < dye_count; dye++) {
    std::string name = "dye " + std::to_string(dye);
    plan.channel(name).ranges(name + "+", "all", {{name, 1000}});
    plan.ranges(name + "-", "all", {{name, -INFINITY, 1000}});
    request.channels.push_back(name);
    request.controls.push_back({name, measure_tube(dye), name + "+", name + "-"});
  }

  gating::Sorter sorter(plan);
  gating::BleedEstimate found;
  double estimating = milliseconds([&] { found = sorter.estimate_bleed(request); });
  double sorting = milliseconds([&] {
    for (const gating::Control &each : request.controls) sorter.sort(each.tube);
  });

  double error = 0;
  for (int at = 0; at < dye_count * dye_count; at++)
    error = std::max(error, std::abs(found.shares.at(at) - true_share(at / dye_count, at % dye_count)));
  std::printf("The table took %.0f ms, and sorting its tubes %.0f ms. Its shares are within %.5f.\n",
              estimating, sorting, error);
  return error < 0.001 && estimating < 2 * sorting ? 0 : 1;
}
