// Tests the built library as a C++ program sees it. Each subject has a namespace, whose `run` calls
// its tests.
#include <cstdio>
#include <cstdlib>
#include <random>
#include <thread>
#include <type_traits>

#include "gating.hpp"

#define EXPECT(condition) expect((condition), #condition, __LINE__)

namespace {

using gating::Plan;
using gating::Sorter;

void expect(bool is_true, const char *text, int line) {
  if (is_true) return;
  std::fprintf(stderr, "tests.cpp:%d: failed: %s\n", line, text);
  std::exit(1);
}

// Returns the exception that `action` has to throw.
template <class Error, class Action>
Error thrown(Action action) {
  try {
    action();
  } catch (const Error &error) {
    return error;
  }
  std::fprintf(stderr, "failed: nothing was thrown\n");
  std::exit(1);
}

Plan two_channels() { return Plan().channel("x").channel("y"); }

// Whole numbers from 0 to 99, so that many cells are on a line.
std::vector<float> random_readings(size_t size) {
  std::mt19937 random(1);
  std::vector<float> readings(size);
  for (float &each : readings) each = random() % 100;
  return readings;
}

// Which cells each kind of gate takes.
namespace gates {

void nested_ranges() {
  Sorter sorter(two_channels().ranges("right", "all", {{"x", 5}}).ranges("top", "right", {{"y", 5}}));
  auto populations = sorter.sort({0, 9, 5, 5, 9, 0});
  const auto &top = gating::find(populations, "top");
  EXPECT(populations[0].count == 3 && populations[top.parent].name == "right");
  EXPECT(top.count == 1 && !top.has(0) && top.has(1) && !top.has(2));
  EXPECT(populations[1].medians[0] == 7 && populations[1].medians[1] == 2.5);
  auto empty = sorter.sort({})[2];
  EXPECT(empty.count == 0 && !empty.medians.at(1));
}

void combinations() {
  Plan plan = two_channels().ranges("X", "all", {{"x", 1}}).ranges("Y", "all", {{"y", 1}});
  plan.all_of("both", "all", {"X", "Y"});
  plan.any_of("either", "all", {"X", "Y"});
  plan.none_of("neither", "all", {"X", "Y"});
  auto tree = Sorter(plan).sort({0, 0, 1, 0, 0, 1, 1, 1});
  EXPECT(tree[3].members[0] == 0b1000 && tree[4].members[0] == 0b1110 && tree[5].members[0] == 0b0001);
}

// Each quadrant's members, for a gate whose center is (100, 100).
std::vector<uint64_t> quadrant_members(const gating::Arms &arms, const std::vector<float> &readings) {
  auto tree = Sorter(two_channels().quadrants("Q", "all", "x", "y", {100, 100}, arms)).sort(readings);
  return {tree[1].members[0], tree[2].members[0], tree[3].members[0], tree[4].members[0]};
}

void each_arm_moves() {
  using Members = std::vector<uint64_t>;
  std::vector<float> readings{50, 50, 200, 50, 50, 200, 200, 200};
  gating::Arms left, right, lower, upper;
  left.left = 0;  // Zero is a value like any other.
  right.right = 300;
  lower.lower = 40;
  upper.upper = 300;
  EXPECT(quadrant_members({}, readings) == Members({0b0001, 0b0010, 0b0100, 0b1000}));
  EXPECT(quadrant_members(left, readings) == Members({0, 0b0010, 0b0101, 0b1000}));
  EXPECT(quadrant_members(right, readings) == Members({0b0001, 0b1010, 0b0100, 0}));
  EXPECT(quadrant_members(lower, readings) == Members({0, 0b0011, 0b0100, 0b1000}));
  EXPECT(quadrant_members(upper, readings) == Members({0b0001, 0b0010, 0b1100, 0}));

  upper.upper = NAN;
  left.left = INFINITY;
  for (const gating::Arms &arms : {upper, left}) {
    auto refusal = thrown<gating::BadPlan>([&] { quadrant_members(arms, readings); });
    EXPECT(refusal.kind == gating_PlanProblem_bad_point);
    EXPECT(refusal.what() == std::string("gate 'Q' has a point that isn't on its plot"));
  }
}

// The gate's center is (50, 30), and only its right and upper arms may be raised.
void expect_quadrants_add_up(const gating::Arms &arms) {
  Plan plan = two_channels().ranges("P", "all", {{"x", 10, 90}});
  auto readings = random_readings(2'000'000);
  auto tree = Sorter(plan.quadrants("Q", "P", "x", "y", {50, 30}, arms)).sort(readings);
  EXPECT(tree[2].count + tree[3].count + tree[4].count + tree[5].count == tree[1].count);
  EXPECT(&gating::find(tree, "Q x+ y-") == &tree[3]);

  float right = arms.right.value_or(30), upper = arms.upper.value_or(50);
  for (size_t cell = 0; cell < tree[0].count; cell++) {
    float x = readings[2 * cell], y = readings[2 * cell + 1];
    bool is_in_box = 50 <= x && x < upper && 30 <= y && y < right;
    EXPECT(tree[2].has(cell) == (10 <= x && x < 50 && y < 30));
    EXPECT(tree[3].has(cell) == (50 <= x && x < 90 && y < right));
    EXPECT(tree[4].has(cell) == (10 <= x && x < upper && y >= 30 && !is_in_box));
    EXPECT(tree[5].has(cell) == (upper <= x && x < 90 && y >= right));
  }
}

void quadrants_add_up() {
  expect_quadrants_add_up({});

  gating::Arms moved;
  moved.right = 60;
  moved.upper = 70;
  expect_quadrants_add_up(moved);
}

void triangles_share_an_edge() {
  Plan plan = two_channels().polygon("under", "all", "x", "y", {{0, 0}, {100, 0}, {100, 100}});
  plan.polygon("over", "all", "x", "y", {{0, 0}, {100, 100}, {0, 100}});
  auto readings = random_readings(2'000'000);
  auto tree = Sorter(plan).sort(readings);
  for (size_t cell = 0; cell < tree[0].count; cell++) {
    bool is_under = readings[2 * cell + 1] <= readings[2 * cell];
    EXPECT(tree[1].has(cell) == is_under && tree[2].has(cell) == !is_under);
  }
}

// The built library finds positions in vectors, and a cell's has to be the same in every lane.
void triangles_share_an_edge_on_curved_scales() {
  for (auto scale : {gating::log_scale(1), gating::arcsinh_scale(150), gating::logicle_scale(262144)}) {
    Plan plan = Plan().channel("x", scale).channel("y", scale);
    plan.polygon("under", "all", "x", "y", {{1, 1}, {2e5, 1}, {2e5, 2e5}});
    plan.polygon("over", "all", "x", "y", {{1, 1}, {2e5, 2e5}, {1, 2e5}});

    // Each cell is on the diagonal, or one float away from it.
    std::vector<float> readings;
    for (float x = 1.5; x < 1.9e5; x *= 1.0001f)
      for (float y : {std::nextafter(x, 0.f), x, std::nextafter(x, INFINITY)})
        readings.insert(readings.end(), {x, y});

    auto tree = Sorter(plan).sort(readings);
    for (size_t cell = 0; cell < readings.size() / 2; cell++) {
      bool is_under = readings[2 * cell + 1] <= readings[2 * cell];
      EXPECT(tree[1].has(cell) == is_under && tree[2].has(cell) == !is_under);
    }
  }
}

void run() {
  nested_ranges();
  combinations();
  each_arm_moves();
  quadrants_add_up();
  triangles_share_an_edge();
  triangles_share_an_edge_on_curved_scales();
}

}  // namespace gates

// Where scales draw cells and corners.
namespace axes {

void scales() {
  Plan plan = Plan().channel("a", gating::log_scale(1)).channel("b", gating::arcsinh_scale(150));
  Sorter sorter(plan.channel("c", gating::logicle_scale(1000, 1, 4, 1)));
  EXPECT(sorter.positions(0, {-7, 100}) == std::vector<double>({0, 2}));
  EXPECT(std::abs(sorter.positions(1, {300})[0] - std::asinh(2.0)) < 1e-9);
  EXPECT(sorter.value_at(2, 0.4) == 0 && sorter.value_at(2, 1) == 1000);
  thrown<gating::Stopped>([&] { sorter.value_at(3, 0); });

  plan.channel("d", gating::log_scale(0));
  EXPECT(thrown<gating::BadPlan>([&] { Sorter{plan}; }).kind == gating_PlanProblem_bad_scale);
}

void corner_positions() {
  Plan plan = Plan().channel("x", gating::log_scale(10)).channel("y");
  Sorter sorter(plan.channel("z", gating::logicle_scale(262144)));
  std::vector<float> values{1, 10, 100, 0, -5};
  EXPECT(sorter.corner_positions(0, values) == std::vector<double>({0, 1, 2, -INFINITY, -INFINITY}));
  EXPECT(sorter.positions(0, values) == std::vector<double>({1, 1, 2, 1, 1}));
  EXPECT(sorter.corner_positions(1, values) == std::vector<double>({1, 10, 100, 0, -5}));
  EXPECT(sorter.corner_positions(2, values) == sorter.positions(2, values));
  EXPECT(sorter.corner_positions(0, {}).empty());
  thrown<gating::Stopped>([&] { sorter.corner_positions(3, values); });
}

void gates_see_cells_at_the_floor() {
  Plan plan = Plan().channel("x", gating::log_scale(10)).channel("y");
  plan.ranges("ranges", "all", {{"x", 10, 100}, {"y", 0, 2}});
  plan.polygon("polygon", "all", "x", "y", {{10, 0}, {100, 0}, {100, 2}, {10, 2}});
  plan.quadrants("Q", "all", "x", "y", {10, 0});
  auto tree = Sorter(plan).sort({-30, 1, 2, 1, 10, 1, 50, 1, 100, 1});
  EXPECT(tree[1].members[0] == 0b01111 && tree[2].members[0] == 0b01111 && tree[1].medians[0] == 6);
  EXPECT(gating::find(tree, "Q x+ y+").count == 5);
}

void run() {
  scales();
  corner_positions();
  gates_see_cells_at_the_floor();
}

}  // namespace axes

// A plan's bleed table.
namespace correction {

void bleed() {
  Sorter sorter(two_channels().bleed({"x", "y"}, {1, 0.25, 0, 1}).ranges("Y", "all", {{"y", 100}}));
  std::vector<float> readings{1000, 250, 1000, 350};
  EXPECT(sorter.correct(readings) == std::vector<std::vector<float>>({{1000, 1000}, {0, 100}}));
  EXPECT(sorter.sort(readings)[1].members[0] == 0b10);

  auto twins = thrown<gating::BadPlan>([] { Sorter(two_channels().bleed({"x", "y"}, {1, 0.1, 10, 1})); });
  EXPECT(twins.kind == gating_PlanProblem_singular_bleed_table);

  auto percent = thrown<gating::BadPlan>([] { Sorter(two_channels().bleed({"x", "y"}, {100, 25, 0, 100})); });
  EXPECT(percent.kind == gating_PlanProblem_bleed_table_not_in_fractions);
  EXPECT(percent.what() ==
         std::string("the bleed table must be in fractions, but the share of 'x' in its own channel isn't 1"));
}

void second_table_replaces_the_first() {
  Plan plan = Plan().channel("A").channel("B").channel("C").channel("D");
  plan.bleed({"A", "B"}, {1, 0.25, 0, 1}).bleed({"C", "D"}, {1, 0.25, 0, 1});
  EXPECT(Sorter(plan).correct({1000, 250, 1000, 250}) ==
         std::vector<std::vector<float>>({{1000}, {250}, {1000}, {0}}));
}

void run() {
  bleed();
  second_table_replaces_the_first();
}

}  // namespace correction

// What a caller's mistakes throw, and those that can't be caught.
namespace mistakes {

void refusals() {
  auto orphan = thrown<gating::BadPlan>([] { Sorter(two_channels().ranges("T", "live", {})); });
  EXPECT(orphan.kind == gating_PlanProblem_unknown_population);
  EXPECT(orphan.what() == std::string("gate 'T' uses 'live', which isn't an earlier population"));
  thrown<gating::Stopped>([] { Sorter(Plan().channel("\xff")); });

  Sorter sorter(two_channels());
  EXPECT(thrown<gating::BadBatch>([&] { sorter.sort({1}); }).kind == gating_BatchProblem_partial_cell);
  auto readings = random_readings(200'000);
  readings[100'001] = readings[190'000] = NAN;
  auto bad = thrown<gating::BadBatch>([&] { sorter.sort(readings); });
  EXPECT(bad.what() == std::string("the reading of cell 50000 in channel 1 is NaN or infinite"));
  EXPECT(sorter.sort({1, 2})[0].count == 1);
}

void unknown_population_or_channel() {
  Sorter sorter(two_channels());
  auto tree = sorter.sort({1, 2});
  auto missing = thrown<std::out_of_range>([&] { gating::find(tree, "nope"); });
  EXPECT(missing.what() == std::string("no population is named 'nope'"));

  thrown<gating::Stopped>([&] { sorter.positions(2, {1}); });
  EXPECT(sorter.sort({1, 2})[0].count == 1);
}

// Neither mistake can be refused, but each shows in the count of "all".
void size_counts_readings() {
  Sorter sorter(two_channels());
  auto readings = random_readings(1000 * 2);
  EXPECT(gating::find(sorter.sort(readings.data(), 1000 * 2), "all").count == 1000);
  EXPECT(gating::find(sorter.sort(readings.data(), 1000), "all").count == 500);
  EXPECT(gating::find(sorter.sort(random_readings(100 * 3)), "all").count == 150);
}

void run() {
  refusals();
  unknown_population_or_channel();
  size_counts_readings();
}

}  // namespace mistakes

// Temporaries, copies and moves. test/hosts.sh also runs these under AddressSanitizer.
namespace lifetimes {

// A reference into a temporary would dangle, so whatever is called on one has to return a value.
#define RETURNS_A_VALUE(...) static_assert(!std::is_reference_v<decltype(__VA_ARGS__)>)

RETURNS_A_VALUE(Plan().channel("x"));
RETURNS_A_VALUE(Plan().bleed({}, {}));
RETURNS_A_VALUE(Plan().ranges("G", "all", {}));
RETURNS_A_VALUE(Plan().polygon("G", "all", "x", "y", {}));
RETURNS_A_VALUE(Plan().quadrants("G", "all", "x", "y", {}));
RETURNS_A_VALUE(Plan().quadrants("G", "all", "x", "y", {}, {}));
RETURNS_A_VALUE(Plan().all_of("G", "all", {}));
RETURNS_A_VALUE(Plan().any_of("G", "all", {}));
RETURNS_A_VALUE(Plan().none_of("G", "all", {}));
RETURNS_A_VALUE(Sorter(Plan()).sort({}));
RETURNS_A_VALUE(Sorter(Plan()).correct({}));
RETURNS_A_VALUE(Sorter(Plan()).positions(0, {}));
RETURNS_A_VALUE(Sorter(Plan()).corner_positions(0, {}));
RETURNS_A_VALUE(Sorter(Plan()).estimate_bleed({}));
RETURNS_A_VALUE(gating::find(Sorter(Plan()).sort({}), "G"));
RETURNS_A_VALUE(gating::find(std::declval<const std::vector<gating::Population>>(), "G"));

void population_outlives_its_tree() {
  Sorter sorter(two_channels().ranges("right", "all", {{"x", 5}}));
  const auto &right = gating::find(sorter.sort({9, 1, 7, 1, 0, 1}), "right");
  auto next_batch = sorter.sort({0, 1, 0, 1, 9, 1});
  EXPECT(right.count == 2 && right.has(0) && right.medians[0] == 8);
}

void plan_outlives_its_chain() {
  const auto &plan = two_channels()
                         .ranges("X", "all", {{"x", 1}})
                         .polygon("Y", "all", "x", "y", {{0, 1}, {2, 1}, {2, 2}, {0, 2}})
                         .all_of("both", "all", {"X", "Y"})
                         .any_of("either", "all", {"X", "Y"})
                         .none_of("neither", "all", {"X", "Y"});
  auto tree = Sorter(plan).sort({0, 0, 1, 0, 0, 1, 1, 1});
  EXPECT(tree[1].members[0] == 0b1010 && tree[2].members[0] == 0b1100);
  EXPECT(tree[3].members[0] == 0b1000 && tree[4].members[0] == 0b1110 && tree[5].members[0] == 0b0001);
}

void plan_is_reused_after_a_move() {
  Plan plan = two_channels().bleed({"x", "y"}, {1, 0.25, 0, 1});
  EXPECT(Sorter(std::move(plan)).correct({1000, 250})[1][0] == 0);

  // The next file has no bleed table.
  plan.channel("x").channel("y");
  EXPECT(Sorter(std::move(plan)).correct({1000, 250})[1][0] == 250);
}

// Makes one of the kinds of edit that a plan can have. `name` is for a gate.
void edit(Plan &plan, int kind, const std::string &name) {
  switch (kind) {
    case 0: plan.bleed({"x", "y"}, {1, 0.25, 0, 1}); break;
    case 1: plan.ranges(name, "all", {{"y", 40}}); break;
    case 2: plan.polygon(name, "all", "x", "y", {{0, 0}, {100, 0}, {100, 100}}); break;
    case 3: plan.quadrants(name, "all", "x", "y", {50, 30}); break;
    case 4: plan.all_of(name, "all", {"all"}); break;
    case 5: plan.any_of(name, "all", {"all"}); break;
    default: plan.none_of(name, "all", {"all"});
  }
}

// However a plan is copied or moved, it acts like a new one with the same edits. A move takes them all.
void plans_are_values() {
  struct Edited {
    Plan plan = two_channels();
    std::vector<int> edits;
  };

  std::mt19937 random(1);
  auto readings = random_readings(100);
  Edited pair[2];
  for (int step = 0; step < 3000; step++) {
    int at = random() % 2;
    Edited &one = pair[at], &other = pair[1 - at];
    switch (random() % 8) {
      case 0: one = other; break;
      case 1: one = Edited(); break;
      case 2:
        other = std::move(one);
        one.plan.channel("x").channel("y");
        break;
      case 3:
        other = Edited(std::move(one));
        one.plan.channel("x").channel("y");
        break;
      default:
        one.edits.push_back(random() % 7);
        edit(one.plan, one.edits.back(), std::to_string(one.edits.size() - 1));
    }

    for (const Edited &each : pair) {
      Plan model = two_channels();
      for (size_t i = 0; i < each.edits.size(); i++) edit(model, each.edits[i], std::to_string(i));
      auto tree = Sorter(each.plan).sort(readings), wanted = Sorter(model).sort(readings);
      EXPECT(tree.size() == wanted.size());
      for (size_t i = 0; i < tree.size(); i++) {
        EXPECT(tree[i].name == wanted[i].name && tree[i].members == wanted[i].members);
        EXPECT(tree[i].medians == wanted[i].medians);
      }
    }
  }
}

void run() {
  population_outlives_its_tree();
  plan_outlives_its_chain();
  plan_is_reused_after_a_move();
  plans_are_values();
}

}  // namespace lifetimes

// Working out a bleed table from control tubes.
namespace controls {

Plan control_plan() {
  Plan plan = Plan().channel("X").channel("Y");
  for (std::string name : {"X", "Y"})
    plan.ranges(name + "+", "all", {{name, 500}}).ranges(name + "-", "all", {{name, -INFINITY, 500}});
  return plan;
}

gating::BleedRequest two_controls() {
  gating::BleedRequest request{{"X", "Y"}};
  request.controls.push_back({"X", {10, 20, 30, 40, 920, 255, 1020, 280, 5020, 1280}, "X+", "X-"});
  request.controls.push_back({"Y", {20, 30, 120, 1030, 320, 3030}, "Y+", "Y-"});
  request.fewest = 1;
  return request;
}

void bleed_from_controls() {
  using Numbers = std::vector<double>;
  Plan plan = control_plan();
  auto request = two_controls();
  auto found = Sorter(plan).estimate_bleed(request);
  EXPECT(found.channels == request.channels && found.shares == Numbers({1, 0.25, 0.1, 1}));
  const auto &y = found.controls.at(1);
  EXPECT(y.dye == "Y" && y.stained.used == 2 && y.unstained.used == 1 && y.stained.left_out == 0);
  EXPECT(y.stained.medians == Numbers({220, 2030}) && y.unstained.medians == Numbers({20, 30}));

  Sorter corrected(plan.bleed(found.channels, found.shares));
  EXPECT(std::abs(corrected.correct({1000, 250})[1][0]) < 0.001);

  // X's dye is run again, with some cells off the scale and a shared tube. Y's row is kept.
  request.controls.pop_back();
  gating::Control &x = request.controls[0];
  x.tube.insert(x.tube.end(), {10000, 3000, 10000, 4000, 10000, 5000, 9000, 10000});
  x.unstained = "all";
  x.uses_shared_tube = true;
  request.shared_tube = {-30, 300, 20, 380, 70, 400};
  request.top = 10000;
  auto again = corrected.estimate_bleed(request);
  EXPECT(again.shares == Numbers({1, -0.1, 0.1, 1}) && again.controls.size() == 1);
  EXPECT(again.controls[0].stained.used == 3 && again.controls[0].stained.left_out == 4);
}

void fewest_is_100_by_default() { EXPECT(gating::BleedRequest().fewest == 100); }

// `spoil` is given the usual request and its control for Y, and has to get the request refused.
template <class Spoil>
void expect_refusal(const Sorter &sorter, int kind, const std::string &message, Spoil spoil) {
  auto request = two_controls();
  spoil(request, request.controls[1]);
  auto refusal = thrown<gating::BadControls>([&] { sorter.estimate_bleed(request); });
  EXPECT(refusal.kind == kind && refusal.what() == message);
}

void control_refusals() {
  const Sorter sorter(control_plan());
  expect_refusal(sorter, gating_ControlProblem_no_controls, "the request has no controls",
                 [](auto &request, auto &) { request = {}; });
  expect_refusal(sorter, gating_ControlProblem_unknown_channel,
                 "the request uses 'W', which isn't a channel",
                 [](auto &, auto &y) { y.dye = "W"; });
  expect_refusal(sorter, gating_ControlProblem_unknown_population,
                 "the control for 'Y' uses 'Z', which isn't a population",
                 [](auto &, auto &y) { y.stained = "Z"; });
  expect_refusal(sorter, gating_ControlProblem_duplicate_channel, "channel 'Y' is listed twice",
                 [](auto &request, auto &) { request.channels.push_back("Y"); });
  expect_refusal(sorter, gating_ControlProblem_unlisted_dye,
                 "'Y' has a control, but isn't one of the new table's channels",
                 [](auto &request, auto &) { request.channels.pop_back(); });
  expect_refusal(sorter, gating_ControlProblem_duplicate_control, "'X' has two controls",
                 [](auto &, auto &y) { y.dye = "X"; });
  expect_refusal(sorter, gating_ControlProblem_row_not_kept,
                 "'Y' has no control, and its row can't be kept unless the plan's table lists all of "
                 "the new table's channels",
                 [](auto &request, auto &) { request.controls.pop_back(); });
  expect_refusal(sorter, gating_ControlProblem_no_shared_tube,
                 "the control for 'Y' uses the shared tube, but none was given",
                 [](auto &, auto &y) { y.uses_shared_tube = true; });
  expect_refusal(sorter, gating_ControlProblem_nan_top, "the detectors' top reading is NaN",
                 [](auto &request, auto &) { request.top = NAN; });
  expect_refusal(sorter, gating_ControlProblem_zero_fewest,
                 "the fewest cells to trust in a group must be at least 1",
                 [](auto &request, auto &) { request.fewest = 0; });
  expect_refusal(sorter, gating_ControlProblem_bad_tube,
                 "the tube for 'Y' can't be sorted: the reading of cell 2 in channel 1 is NaN or infinite",
                 [](auto &, auto &y) { y.tube[5] = NAN; });
  expect_refusal(sorter, gating_ControlProblem_bad_shared_tube,
                 "the shared tube, which the control for 'Y' uses, can't be sorted: the readings end "
                 "partway through a cell",
                 [](auto &request, auto &y) { y.uses_shared_tube = true, request.shared_tube = {1}; });
  expect_refusal(sorter, gating_ControlProblem_cell_in_common,
                 "the stained and unstained populations for 'Y' have a cell in common",
                 [](auto &, auto &y) { y.stained = "all"; });
  expect_refusal(sorter, gating_ControlProblem_too_few_cells,
                 "the unstained group for 'Y', 'Y-', has too few cells left to trust: 1",
                 [](auto &request, auto &) { request.fewest = 2; });
  expect_refusal(sorter, gating_ControlProblem_no_rise,
                 "the stained group for 'Y' is no brighter in that channel than the unstained group",
                 [](auto &, auto &y) { std::swap(y.stained, y.unstained); });
  expect_refusal(sorter, gating_ControlProblem_singular_table,
                 "the new table can't be inverted, so its dyes can't be told apart",
                 [](auto &request, auto &y) { y = request.controls[0], y.dye = "Y"; });
  expect_refusal(sorter, gating_ControlProblem_mixed_up_tubes,
                 "the tubes for 'X' and 'Y' may be mixed up, since those dyes' shares in each other's "
                 "channels multiply to 0.9 or more",
                 [](auto &request, auto &y) {
                   request.controls[0].tube = {0, 0, 800, 8000};
                   y.tube = {0, 0, 8000, 2000};
                 });

  const Sorter with_table(control_plan().bleed({"X", "Y"}, {1, 0.25, 0, 1}));
  expect_refusal(with_table, gating_ControlProblem_missing_channel,
                 "the request doesn't list 'Y', which is in the plan's present table",
                 [](auto &request, auto &) { request.channels.pop_back(), request.controls.pop_back(); });
}

void run() {
  bleed_from_controls();
  fewest_is_100_by_default();
  control_refusals();
}

}  // namespace controls

// Several threads that use one Sorter at once.
namespace threading {

// Runs `action` on four threads at once, which may use from one to four cores.
template <class Action>
void on_four_threads(Action action) {
  std::vector<std::thread> threads;
  for (int cores = 1; cores <= 4; cores++) {
    threads.emplace_back([&, cores] {
      gating_limit_threads(cores);
      action();
    });
  }
  for (auto &thread : threads) thread.join();
}

void threads_share_a_sorter() {
  Sorter sorter(two_channels().ranges("box", "all", {{"x", 10, 60}, {"y", 20, 70}}));
  auto readings = random_readings(400'000);
  auto alone = sorter.sort(readings).back();

  on_four_threads([&] {
    for (int round = 0; round < 3; round++) {
      auto shared = sorter.sort(readings).back();
      EXPECT(shared.members == alone.members && shared.medians == alone.medians);
    }
  });
}

void threads_work_out_one_table() {
  Sorter sorter(controls::control_plan());
  auto request = controls::two_controls();
  for (size_t dye = 0; dye < 2; dye++) {
    auto &tube = request.controls[dye].tube = random_readings(100'000);
    for (size_t at = dye; at < tube.size(); at += 4) tube[at] = 1000 + 10 * tube[at], tube[at ^ 1] += 200;
  }
  request.top = 1900;
  auto alone = sorter.estimate_bleed(request);

  on_four_threads([&] {
    auto shared = sorter.estimate_bleed(request);
    EXPECT(shared.shares == alone.shares);
    EXPECT(shared.controls[1].stained.left_out == alone.controls[1].stained.left_out);
  });
}

void run() {
  threads_share_a_sorter();
  threads_work_out_one_table();
}

}  // namespace threading

}  // namespace

int main() {
  gates::run();
  axes::run();
  correction::run();
  mistakes::run();
  lifetimes::run();
  controls::run();
  threading::run();
  std::puts("The C++ tests passed.");
}
