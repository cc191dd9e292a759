// The library for C++17: standard containers in and out, exceptions for refusals, and nothing to
// free. It only converts values. The generated gating.h documents each of them.
#pragma once

#include <cmath>
#include <cstdint>
#include <memory>
#include <optional>
#include <stdexcept>
#include <string>
#include <utility>
#include <vector>

#include "gating.h"

// gating.h's structs have hidden visibility, and gcc warns of any class that holds one. Hiding these
// classes too would only pass that warning on to the caller's.
#pragma GCC diagnostic push
#pragma GCC diagnostic ignored "-Wattributes"

namespace gating {

// A plan, a batch or a request for a bleed table was refused. `kind` is one of gating.h's constants
// for a PlanProblem, a BatchProblem or a ControlProblem.
struct Refused : std::invalid_argument {
  Refused(int kind, const std::string &message) : std::invalid_argument(message), kind(kind) {}
  int kind;
};
struct BadPlan : Refused { using Refused::Refused; };
struct BadBatch : Refused { using Refused::Refused; };
struct BadControls : Refused { using Refused::Refused; };

// A call couldn't finish, as when memory ran out or a name wasn't UTF-8. A Sorter stays usable.
struct Stopped : std::runtime_error { using std::runtime_error::runtime_error; };

namespace detail {

template <class Variant>
Variant of_kind(uint8_t kind) {
  Variant variant{};
  variant.kind = kind;
  return variant;
}

inline gating_F32OrNone or_none(std::optional<float> value) {
  return {value.has_value(), value.value_or(0)};
}

}  // namespace detail

// The cells with low <= value < high.
struct Range {
  std::string channel;
  float low = -INFINITY, high = INFINITY;
};

// Where a quadrant gate's arms are, in corrected values. One that isn't given stays at the center's.
struct Arms {
  std::optional<float> left{}, right{};   // These are level, so each has a Y value.
  std::optional<float> lower{}, upper{};  // These are upright, so each has an X value.
};

using Names = std::vector<std::string>;
using Point = gating_Point;

using Scale = gating_Scale;

inline Scale linear_scale() { return detail::of_kind<Scale>(gating_Scale_linear); }

// A cell below the floor is drawn at the floor, and every gate sees it there.
inline Scale log_scale(float floor) {
  auto scale = detail::of_kind<Scale>(gating_Scale_log);
  scale.log = floor;
  return scale;
}

inline Scale arcsinh_scale(float cofactor) {
  auto scale = detail::of_kind<Scale>(gating_Scale_arcsinh);
  scale.arcsinh = cofactor;
  return scale;
}

// The settings are Gating-ML's T, W, M and A.
inline Scale logicle_scale(float top, float linear_decades = 0.5, float decades = 4.5,
                           float extra_negative_decades = 0) {
  auto scale = detail::of_kind<Scale>(gating_Scale_logicle);
  scale.logicle = {top, linear_decades, decades, extra_negative_decades};
  return scale;
}

struct Population {
  std::string name;
  size_t parent;                  // A position among the populations. The root is its own parent.
  std::vector<uint64_t> members;  // One bit for each cell.
  size_t count;
  std::vector<std::optional<double>> medians;  // For each channel. An empty population has none.

  bool has(size_t cell) const { return members.at(cell / 64) >> (cell % 64) & 1; }
};

// Throws std::out_of_range if no population has the name.
inline const Population &find(const std::vector<Population> &populations, const std::string &name) {
  for (const Population &each : populations)
    if (each.name == name) return each;
  throw std::out_of_range("no population is named '" + name + "'");
}

// A temporary's population is copied, since a reference to it would dangle.
inline Population find(const std::vector<Population> &&populations, const std::string &name) {
  return find(populations, name);
}

// A tube that's stained with one dye, which is named for its own channel. The tube has the readings
// of a batch, and is worth moving in. `stained` and `unstained` name two of the plan's populations.
struct Control {
  std::string dye;
  std::vector<float> tube;
  std::string stained, unstained;
  bool uses_shared_tube = false;  // If so, the unstained population is the shared tube's.
};

struct BleedRequest {
  // The new table's channels, in order, which must include all those of the plan's present table.
  // One that has no control keeps its shares from that table, which then has to list all of them.
  Names channels{};
  std::vector<Control> controls{};
  std::optional<std::vector<float>> shared_tube{};
  // The highest reading that a detector gives, such as 262143 where a file's range is 262144. A
  // cell with a raw reading at or above it, in any of `channels`, is left out of its group.
  std::optional<float> top{};
  size_t fewest = 100;  // A group that has fewer cells left than this is refused.
};

struct Group {
  size_t used, left_out;
  std::vector<double> medians;  // Of the used cells' raw readings, in the new table's channels.
};

struct ControlGroups {
  std::string dye;
  Group stained, unstained;
};

// A new table, as Plan::bleed takes it, and each control's groups in the order that they were given.
struct BleedEstimate {
  Names channels;
  std::vector<double> shares;
  std::vector<ControlGroups> controls;
};

namespace detail {

inline std::string to_string(const gating_Text &text) { return {text.data, text.data + text.size}; }

// Lends items for one call. The library doesn't write to a list whose capacity is 0.
template <class List, class Items>
List lend(const Items &items) {
  return {const_cast<typename Items::value_type *>(items.data()), items.size(), 0};
}

// Owns all that the calls made through it return.
class Heap {
 public:
  Heap() = default;
  Heap(const Heap &) = delete;
  Heap &operator=(const Heap &) = delete;
  ~Heap() { gating_free_heap(&heap_); }

  template <class Result, class... Parameters, class... Arguments>
  Result call(Result (*function)(Parameters...), Arguments... arguments) {
    Result result{};
    Result *volatile out = &result;  // gating_TRY is a setjmp, so keep the result out of registers.
    if (gating_TRY(&heap_, *out = function(arguments...)) != gating_RETURNED)
      throw Stopped(gating_stopped());
    return result;
  }

  [[noreturn]] void refuse(const gating_PlanProblem &problem) {
    throw BadPlan(problem.kind, to_string(call(gating_explain_plan_problem, &problem)));
  }

  [[noreturn]] void refuse(const gating_BatchProblem &problem) {
    throw BadBatch(problem.kind, to_string(call(gating_explain_batch_problem, &problem)));
  }

  [[noreturn]] void refuse(const gating_ControlProblem &problem) {
    throw BadControls(problem.kind, to_string(call(gating_explain_control_problem, &problem)));
  }

 private:
  gating_Heap heap_{};
};

}  // namespace detail

// Collects channels and gates. Nothing is checked until a Sorter is made from it. A plan that has
// been moved from is empty.
class Plan {
 public:
  // Add every channel that a batch has, in the order of each cell's readings.
  Plan &channel(const std::string &name, Scale scale = linear_scale()) & {
    channels_.push_back({text(name), scale});
    return *this;
  }

  // Sets the bleed table. With n channels, shares[i * n + j] is what channel j reads from one unit of
  // channel i's dye, as in an FCS file's $SPILLOVER. They're fractions, so the diagonal must be from
  // 0.999 to 1.001. A second call replaces the whole table.
  Plan &bleed(const Names &channels, const std::vector<double> &shares) & {
    bleed_.assign(1, {texts(channels), list<gating_F64List>(shares)});
    return *this;
  }

  // The parent's cells that are in every one of the ranges. The root is named "all".
  Plan &ranges(const std::string &name, const std::string &parent,
               const std::vector<Range> &ranges) & {
    std::vector<gating_Range> sides;
    for (const Range &each : ranges) sides.push_back({text(each.channel), each.low, each.high});
    add_gate(name, parent, gating_Region_ranges).ranges = list<gating_RangeList>(sides);
    return *this;
  }

  // The parent's cells that are inside an outline, whose corners are corrected values.
  Plan &polygon(const std::string &name, const std::string &parent, const std::string &x_channel,
                const std::string &y_channel, const std::vector<Point> &corners) & {
    add_gate(name, parent, gating_Region_polygon).polygon = {text(x_channel), text(y_channel),
                                                             list<gating_PointList>(corners)};
    return *this;
  }

  // Makes four populations, such as "name CD4+ CD8-". Each is marked off by its two arms, and a cell
  // on an arm is on its + side. A cell that's between both the level and the upright arms is Y-, and
  // the lower arm says whether it's X+.
  Plan &quadrants(const std::string &name, const std::string &parent, const std::string &x_channel,
                  const std::string &y_channel, Point center, const Arms &arms = {}) & {
    using detail::or_none;
    add_gate(name, parent, gating_Region_quadrants).quadrants = {
        text(x_channel), text(y_channel), center,
        {or_none(arms.left), or_none(arms.right), or_none(arms.lower), or_none(arms.upper)}};
    return *this;
  }

  // The parent's cells that are in all, any or none of some earlier populations.
  Plan &all_of(const std::string &name, const std::string &parent, const Names &populations) & {
    add_gate(name, parent, gating_Region_all_of).all_of = texts(populations);
    return *this;
  }

  Plan &any_of(const std::string &name, const std::string &parent, const Names &populations) & {
    add_gate(name, parent, gating_Region_any_of).any_of = texts(populations);
    return *this;
  }

  Plan &none_of(const std::string &name, const std::string &parent, const Names &populations) & {
    add_gate(name, parent, gating_Region_none_of).none_of = texts(populations);
    return *this;
  }

  // On a temporary, each of those returns the plan itself, since a reference to it would dangle.
  Plan channel(const std::string &name, Scale scale = linear_scale()) && {
    return std::move(channel(name, scale));
  }
  Plan bleed(const Names &channels, const std::vector<double> &shares) && {
    return std::move(bleed(channels, shares));
  }
  Plan ranges(const std::string &name, const std::string &parent, const std::vector<Range> &sides) && {
    return std::move(ranges(name, parent, sides));
  }
  Plan polygon(const std::string &name, const std::string &parent, const std::string &x_channel,
               const std::string &y_channel, const std::vector<Point> &corners) && {
    return std::move(polygon(name, parent, x_channel, y_channel, corners));
  }
  Plan quadrants(const std::string &name, const std::string &parent, const std::string &x_channel,
                 const std::string &y_channel, Point center, const Arms &arms = {}) && {
    return std::move(quadrants(name, parent, x_channel, y_channel, center, arms));
  }
  Plan all_of(const std::string &name, const std::string &parent, const Names &populations) && {
    return std::move(all_of(name, parent, populations));
  }
  Plan any_of(const std::string &name, const std::string &parent, const Names &populations) && {
    return std::move(any_of(name, parent, populations));
  }
  Plan none_of(const std::string &name, const std::string &parent, const Names &populations) && {
    return std::move(none_of(name, parent, populations));
  }

 private:
  friend class Sorter;

  gating_Region &add_gate(const std::string &name, const std::string &parent, uint8_t kind) {
    gates_.push_back({text(name), text(parent), detail::of_kind<gating_Region>(kind)});
    return gates_.back().region;
  }

  // Copies the items to memory that lasts as long as this plan or any copy of it.
  template <class List, class Items>
  List list(const Items &items) {
    auto kept = std::make_shared<Items>(items);
    storage_.push_back(kept);
    return {kept->data(), kept->size(), 0};
  }

  gating_Text text(const std::string &name) { return list<gating_Text>(name); }

  gating_TextList texts(const Names &names) {
    std::vector<gating_Text> items;
    for (const std::string &name : names) items.push_back(text(name));
    return list<gating_TextList>(items);
  }

  // These three point into storage_. Each is a vector, so that a move empties them along with it.
  std::vector<gating_Channel> channels_;
  std::vector<gating_BleedTable> bleed_;  // One at most.
  std::vector<gating_Gate> gates_;
  std::vector<std::shared_ptr<void>> storage_;
};

// A compiled plan. Copies are cheap, and several threads may use one at once.
class Sorter {
 public:
  // Throws BadPlan.
  explicit Sorter(Plan plan) {
    gating_Plan whole{{plan.channels_.data(), plan.channels_.size(), 0},
                      plan.bleed_.empty() ? gating_BleedTable{} : plan.bleed_[0],
                      {plan.gates_.data(), plan.gates_.size(), 0}};
    auto made = heap_->call(gating_Sorter_new, &whole);
    if (made.kind == gating_SorterOrPlanProblem_failed) heap_->refuse(made.failed);
    sorter_ = made.ok;
  }

  // With no move, which would leave a Sorter without its memory.
  Sorter(const Sorter &) = default;
  Sorter &operator=(const Sorter &) = default;

  // The readings are one cell's channels, then the next cell's, and so on. Returns "all", and then
  // each gate's populations in the plan's order. Throws BadBatch.
  //
  // `size` counts readings, not cells, and the plan must have every channel in the batch. The library
  // can't tell if either is wrong, so check the count of "all" against your file's number of cells.
  std::vector<Population> sort(const float *readings, size_t size) const {
    detail::Heap heap;
    auto sorted = heap.call(gating_Sorter_sort, &sorter_, gating_F32Slice{readings, size});
    if (sorted.kind == gating_PopulationListOrBatchProblem_failed) heap.refuse(sorted.failed);

    std::vector<Population> populations;
    for (size_t i = 0; i < sorted.ok.size; i++) populations.push_back(convert(sorted.ok.data[i]));
    return populations;
  }

  std::vector<Population> sort(const std::vector<float> &readings) const {
    return sort(readings.data(), readings.size());
  }

  // Returns the corrected values, as a list for each channel. The batch is as for `sort`, so `size`
  // counts readings. Throws BadBatch.
  std::vector<std::vector<float>> correct(const float *readings, size_t size) const {
    detail::Heap heap;
    auto corrected = heap.call(gating_Sorter_correct, &sorter_, gating_F32Slice{readings, size});
    if (corrected.kind == gating_F32ListListOrBatchProblem_failed) heap.refuse(corrected.failed);

    std::vector<std::vector<float>> columns;
    for (size_t i = 0; i < corrected.ok.size; i++) {
      const gating_F32List &column = corrected.ok.data[i];
      columns.emplace_back(column.data, column.data + column.size);
    }
    return columns;
  }

  std::vector<std::vector<float>> correct(const std::vector<float> &readings) const {
    return correct(readings.data(), readings.size());
  }

  // Returns where corrected values are drawn on a channel's axis. Channels count from 0.
  std::vector<double> positions(size_t channel, const std::vector<float> &values) const {
    detail::Heap heap;
    auto list = heap.call(gating_Sorter_positions, &sorter_, channel,
                          gating_F32Slice{values.data(), values.size()});
    return {list.data, list.data + list.size};
  }

  // Returns where a polygon's corner, a range's end or a quadrant's center or arm is drawn. That's
  // what `positions` gives, except below a log scale's floor, where it's the value's log10, or minus
  // infinity for zero or less.
  std::vector<double> corner_positions(size_t channel, const std::vector<float> &values) const {
    detail::Heap heap;
    auto list = heap.call(gating_Sorter_corner_positions, &sorter_, channel,
                          gating_F32Slice{values.data(), values.size()});
    return {list.data, list.data + list.size};
  }

  // Returns the value at a position on a channel's axis, which turns a click into a gate's corner.
  float value_at(size_t channel, double position) const {
    return detail::Heap().call(gating_Sorter_value_at, &sorter_, channel, position);
  }

  // Works out a new bleed table from control tubes. Their cells are sorted with this plan's table and
  // scales, but the shares come from raw readings. Throws BadControls.
  BleedEstimate estimate_bleed(const BleedRequest &request) const {
    using detail::lend;
    std::vector<gating_Text> channels;
    for (const std::string &name : request.channels) channels.push_back(lend<gating_Text>(name));
    std::vector<gating_Control> controls;
    for (const Control &each : request.controls)
      controls.push_back({lend<gating_Text>(each.dye), lend<gating_F32List>(each.tube),
                          lend<gating_Text>(each.stained), lend<gating_Text>(each.unstained),
                          each.uses_shared_tube});

    gating_BleedRequest whole{lend<gating_TextList>(channels), lend<gating_ControlList>(controls),
                              {}, detail::or_none(request.top), request.fewest};
    if (request.shared_tube) whole.shared_tube = {true, lend<gating_F32List>(*request.shared_tube)};

    detail::Heap heap;
    auto found = heap.call(gating_Sorter_estimate_bleed, &sorter_, &whole);
    if (found.kind == gating_BleedEstimateOrControlProblem_failed) heap.refuse(found.failed);
    return convert(found.ok);
  }

 private:
  static BleedEstimate convert(const gating_BleedEstimate &from) {
    BleedEstimate to;
    for (size_t i = 0; i < from.table.channels.size; i++)
      to.channels.push_back(detail::to_string(from.table.channels.data[i]));
    to.shares.assign(from.table.shares.data, from.table.shares.data + from.table.shares.size);
    for (size_t i = 0; i < from.controls.size; i++) {
      const gating_ControlGroups &each = from.controls.data[i];
      to.controls.push_back({detail::to_string(each.dye), convert(each.stained), convert(each.unstained)});
    }
    return to;
  }

  static Group convert(const gating_Group &from) {
    return {size_t(from.used), size_t(from.left_out),
            {from.medians.data, from.medians.data + from.medians.size}};
  }

  static Population convert(const gating_Population &from) {
    Population to;
    to.name = detail::to_string(from.name);
    to.parent = from.parent;
    to.members.assign(from.members.data, from.members.data + from.members.size);
    to.count = from.count;
    for (size_t i = 0; i < from.medians.size; i++) {
      const auto &median = from.medians.data[i];
      to.medians.push_back(median.is_some ? std::optional(median.value) : std::nullopt);
    }
    return to;
  }

  std::shared_ptr<detail::Heap> heap_ = std::make_shared<detail::Heap>();
  gating_Sorter sorter_;
};

}  // namespace gating

#pragma GCC diagnostic pop
