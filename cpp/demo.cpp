// Sorts a million made-up blood cells, and prints each population. A real program would read the
// cells and the bleed table from an FCS file.
#include <chrono>
#include <cstdio>
#include <random>

#include "gating.hpp"

namespace {

constexpr size_t scatter_count = 2, dye_count = 6, cell_count = 1'000'000;
const gating::Names dyes = {"Dead", "CD3", "CD4", "CD8", "CD19", "CD45RA"};

// Each row is a dye, and says how much of its glow each channel sees.
const std::vector<double> bleed = {
    1,    0.12, 0.02, 0,    0,    0,     //
    0.03, 1,    0.25, 0.04, 0.01, 0,     //
    0,    0.02, 1,    0.30, 0.05, 0.01,  //
    0,    0,    0.08, 1,    0.20, 0.03,  //
    0,    0,    0.01, 0.06, 1,    0.15,  //
    0.01, 0,    0,    0.02, 0.09, 1,
};

gating::Plan blood_plan() {
  gating::Plan plan;
  plan.channel("FSC").channel("SSC");
  for (const std::string &dye : dyes) plan.channel(dye, gating::logicle_scale(262144));
  plan.bleed(dyes, bleed);

  plan.ranges("live", "all", {{"Dead", -INFINITY, 1500}});
  plan.polygon("lymphocytes", "live", "FSC", "SSC",
               {{40e3, 5e3}, {100e3, 5e3}, {120e3, 25e3}, {100e3, 40e3}, {45e3, 35e3}});
  plan.polygon("T", "lymphocytes", "CD3", "CD19",
               {{1000, -800}, {1e5, -800}, {1e5, 3000}, {4000, 1500}, {1000, 500}});
  plan.polygon("B", "lymphocytes", "CD3", "CD19",
               {{-800, 800}, {500, 800}, {1500, 4000}, {1500, 1e5}, {-800, 1e5}});
  plan.none_of("neither T nor B", "lymphocytes", {"T", "B"});
  plan.quadrants("T", "T", "CD4", "CD8", {1000, 1000});
  plan.ranges("naive helper", "T CD4+ CD8-", {{"CD45RA", 1200}});
  return plan;
}

struct Kind {
  double percent, scatter[scatter_count], glow[dye_count];
};

const std::vector<Kind> kinds = {
    {10, {70e3, 18e3}, {0, 9000, 7000, 0, 0, 8000}},   // Naive helper T cells
    {14, {74e3, 20e3}, {0, 9000, 7000, 0, 0, 0}},      // Other helper T cells
    {12, {74e3, 21e3}, {0, 8000, 0, 15000, 0, 6000}},  // Killer T cells
    {6, {68e3, 18e3}, {0, 0, 0, 0, 6000, 12000}},      // B cells
    {5, {80e3, 24e3}, {0, 0, 0, 0, 0, 9000}},          // Natural killer cells
    {45, {140e3, 120e3}, {0, 0, 0, 0, 0, 0}},          // Granulocytes
    {8, {45e3, 30e3}, {20000, 900, 900, 900, 900, 900}},  // Dead cells, which soak up every dye
};

// Returns each cell's FSC and SSC, and then what each dye's channel reads.
std::vector<float> measure_cells() {
  std::mt19937 random(1);
  std::normal_distribution<double> noise;
  std::discrete_distribution<size_t> pick(kinds.size(), 0, kinds.size(),
                                          [](double at) { return kinds[size_t(at)].percent; });
  std::vector<float> readings;
  for (size_t cell = 0; cell < cell_count; cell++) {
    const Kind &kind = kinds[pick(random)];
    for (double typical : kind.scatter) readings.push_back(typical * std::exp(0.12 * noise(random)));

    double seen[dye_count] = {};
    for (size_t dye = 0; dye < dye_count; dye++) {
      double glow = kind.glow[dye] * std::exp(0.4 * noise(random));
      for (size_t j = 0; j < dye_count; j++) seen[j] += glow * bleed[dye * dye_count + j];
    }
    for (double light : seen) readings.push_back(light + 120 * noise(random));
  }
  return readings;
}

void print(const std::vector<gating::Population> &tree) {
  std::printf("%-22s %8s %9s", "population", "count", "of parent");
  for (const std::string &dye : dyes) std::printf(" %7s", dye.c_str());
  std::puts("");

  for (const gating::Population &each : tree) {
    size_t parent_count = tree[each.parent].count;
    std::printf("%-22s %8zu", each.name.c_str(), each.count);
    if (parent_count > 0) std::printf(" %8.1f%%", 100.0 * each.count / parent_count);
    for (size_t dye = 0; dye < dye_count; dye++)
      if (auto median = each.medians[scatter_count + dye]) std::printf(" %7ld", std::lround(*median));
    std::puts("");
  }
}

}  // namespace

int main() {
  gating::Sorter sorter(blood_plan());
  std::vector<float> readings = measure_cells();

  auto start = std::chrono::steady_clock::now();
  auto tree = sorter.sort(readings);
  std::chrono::duration<double, std::milli> time = std::chrono::steady_clock::now() - start;

  print(tree);
  std::printf("\nThe dyes' columns are medians. Sorting took %.0f ms.\n", time.count());
}
