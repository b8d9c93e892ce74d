// Tests the library as C++ sees it. Its argument is the path of the storage unit's design.

#include <cstdlib>
#include <fstream>
#include <iostream>
#include <sstream>
#include <thread>
#include <tuple>

#include "cabinet.hpp"

using cabinet::items;
using cabinet::view;

#define EXPECT(condition) expect(condition, #condition, __LINE__)

namespace {

void expect(bool holds, const char *condition, int line) {
  if (holds) return;
  std::cerr << "tests.cpp:" << line << ": expected " << condition << "\n";
  std::abort();
}

const cabinet_Part &named(const cabinet::Kit &kit, std::string_view name) {
  for (const cabinet_Part &part : items(kit->parts)) {
    if (view(part.name) == name) return part;
  }
  throw std::out_of_range("the kit has no " + std::string(name));
}

template <class Error, class Call> Error thrown_by(Call call) {
  try {
    call();
  } catch (const Error &error) {
    return error;
  }
  throw std::logic_error("nothing was thrown");
}

void a_kit_outlives_its_plan(const std::string &design) {
  cabinet::Kit kit = cabinet::Plan(design).cut({5005, 11000, 4200});
  EXPECT(named(kit, "top").finished.x.low == 190 && named(kit, "top").finished.x.high == 4815);
}

void a_bad_design_is_rejected() {
  auto rejected = thrown_by<cabinet::Rejected>([] { cabinet::Plan("# \xff\nflat top 19"); });
  EXPECT(rejected.error->mistake == cabinet_Mistake_undetermined && rejected.error->line.value == 2);
  EXPECT(std::string(rejected.what()).find("line 2: nothing determines top.left") == 0);
  EXPECT(!thrown_by<cabinet::Rejected>([] { cabinet::Plan(std::string_view()); }).error->line.is_some);
}

void a_bad_order_is_refused(const cabinet::Plan &plan) {
  for (int64_t width : {INT64_MIN, int64_t{0}, INT64_MAX}) {
    auto refused = thrown_by<cabinet::Refused>([&] { plan.cut({width, 11000, 4200}); });
    EXPECT(refused.refusal->kind == cabinet_Refusal_bad_size);
  }

  auto refused = thrown_by<cabinet::Refused>([&] { plan.cut({380, 11000, 4200}); });
  EXPECT(refused.refusal->kind == cabinet_Refusal_too_small && view(refused.refusal->too_small) == "bottom");
  EXPECT(std::string(refused.what()) == "there's no room for bottom");
}

// A caller may have stored these numbers.
static_assert(cabinet_Refusal_bad_size == 0 && cabinet_Refusal_mismatch == 1 && cabinet_Refusal_outside == 2 &&
              cabinet_Refusal_too_small == 3 && cabinet_Refusal_overlap == 4 && cabinet_Refusal_loose_joint == 5 &&
              cabinet_Refusal_unsupported == 6 && cabinet_Refusal_long_span == 7 && cabinet_Refusal_tips == 8 &&
              cabinet_Refusal_nothing_to_hang_on == 9 && cabinet_Refusal_no_room_for_hinges == 10 &&
              cabinet_Refusal_unsupported_end == 11 && cabinet_Refusal_not_touching == 12);

void a_shelf_that_would_tip_is_named() {
  cabinet::Plan post(R"(
    upright post 19
    shelf board 19 span 800
    flush board with cabinet at left, right, top, front, back
    flush post with cabinet at left, bottom, front, back
    meet post.top with board.bottom
  )");
  auto refused = thrown_by<cabinet::Refused>([&] { post.cut({4000, 7200, 4000}); });
  EXPECT(refused.refusal->kind == cabinet_Refusal_tips && view(refused.refusal->tips) == "board");
}

void a_leaf_that_cannot_be_hung_is_named(std::string design) {
  auto refused = thrown_by<cabinet::Refused>([&] { cabinet::Plan(design).cut({5000, 3000, 4200}); });
  EXPECT(refused.refusal->kind == cabinet_Refusal_no_room_for_hinges);
  const cabinet_CrampedLeaf &cramped = refused.refusal->no_room_for_hinges;
  EXPECT(view(cramped.leaf) == "door" && view(cramped.upright) == "left_side" && cramped.hinges == 2);

  design.erase(design.rfind(", divider, right_side"));
  auto unhung = thrown_by<cabinet::Refused>([&] { cabinet::Plan(design).cut({16000, 7200, 4200}); });
  EXPECT(unhung.refusal->kind == cabinet_Refusal_nothing_to_hang_on);
  EXPECT(view(unhung.refusal->nothing_to_hang_on) == "door 2");
}

void a_seam_in_mid_air_is_named(const std::string &design) {
  cabinet::Plan plan(design + "split top wider than 2800");
  auto refused = thrown_by<cabinet::Refused>([&] { plan.cut({40000, 11000, 4200}); });
  EXPECT(refused.refusal->kind == cabinet_Refusal_unsupported_end);
  const cabinet_ShelfEnd &named = refused.refusal->unsupported_end;
  EXPECT(view(named.shelf) == "top 1" && named.end == cabinet_Face_right);
}

void joined_parts_that_do_not_touch_are_named(std::string design) {
  std::string joint = "join divider.top to top.bottom";
  design.replace(design.find(joint), joint.size(), "size divider height 400");
  auto refused = thrown_by<cabinet::Refused>([&] { cabinet::Plan(design).cut({12000, 11000, 4200}); });
  EXPECT(refused.refusal->kind == cabinet_Refusal_not_touching);
  const cabinet_Pair &pair = refused.refusal->not_touching;
  EXPECT(view(pair.first) == "upper_shelf 2" && view(pair.second) == "divider");
}

void holes_line_up(const cabinet::Plan &plan) {
  cabinet::Kit kit = plan.cut({24007, 11000, 4200});
  auto in_cabinet = [&](const cabinet_Hole &hole) {
    const cabinet_Block &part = kit->parts.data[hole.part].finished;
    return std::tuple(part.x.low + hole.center.x, part.y.low + hole.center.y, part.z.low + hole.center.z);
  };

  EXPECT(kit->dowels.size > 0);
  for (const cabinet_Dowel &dowel : items(kit->dowels)) {
    EXPECT(dowel.in_edge.part != dowel.in_face.part && in_cabinet(dowel.in_edge) == in_cabinet(dowel.in_face));
  }

  EXPECT(kit->hinges.size == 18);
  for (const cabinet_Hinge &hinge : items(kit->hinges)) {
    int64_t cup = std::get<1>(in_cabinet(hinge.cup));
    EXPECT(std::get<1>(in_cabinet(hinge.lower_plate)) == cup - 160);
    EXPECT(std::get<1>(in_cabinet(hinge.upper_plate)) == cup + 160);
  }
}

void pin_holes_lie_on_the_grid(const std::string &design) {
  EXPECT(cabinet::Plan(design).cut({12000, 11000, 4200})->pin_holes.size == 0);

  cabinet::Kit kit = cabinet::Plan(design + "pins left_side, divider at right").cut({12000, 11000, 4200});
  EXPECT(kit->pin_holes.size > 0);
  for (const cabinet_Hole &hole : items(kit->pin_holes)) {
    int64_t height = kit->parts.data[hole.part].finished.y.low + hole.center.y;
    EXPECT(hole.face == cabinet_Face_right && (height - 570) % 320 == 0);
  }
}

void threads_share_a_plan(const cabinet::Plan &plan) {
  std::vector<std::thread> threads;
  for (int64_t first = 4000; first < 4004; first++) {
    threads.emplace_back([&plan, first] {
      for (int64_t width = first; width < 40000; width += 997) {
        cabinet::Kit kit = plan.cut({width, 11000, 4200});
        EXPECT(named(kit, "right_side").finished.x.high == width);
      }
    });
  }
  for (std::thread &thread : threads) thread.join();
}

}  // namespace

int main(int count, char **arguments) {
  EXPECT(count == 2);
  std::stringstream design;
  design << std::ifstream(arguments[1]).rdbuf();
  cabinet::Plan plan(design.str());

  a_kit_outlives_its_plan(design.str());
  a_bad_design_is_rejected();
  a_bad_order_is_refused(plan);
  a_shelf_that_would_tip_is_named();
  a_leaf_that_cannot_be_hung_is_named(design.str());
  a_seam_in_mid_air_is_named(design.str());
  joined_parts_that_do_not_touch_are_named(design.str());
  holes_line_up(plan);
  pin_holes_lie_on_the_grid(design.str());
  threads_share_a_plan(plan);
}
