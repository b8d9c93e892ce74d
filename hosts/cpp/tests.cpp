// Tests the library as C++ sees it. Its argument is the path of the storage unit's design.

#include <cstdlib>
#include <fstream>
#include <iostream>
#include <sstream>
#include <thread>

#include "cabinet.hpp"

using cabinet::items;
using cabinet::view;

#define EXPECT(condition) expect(condition, #condition, __LINE__)

namespace {

void expect(bool holds, const char *condition, int line) {
  if (holds) return;
  std::cerr << "tests.cpp:" << line << ": expected " << condition << "\n";
  std::abort();
}

const cabinet_Part &named(const cabinet::Kit &kit, std::string_view name) {
  for (const cabinet_Part &part : items(kit->parts)) {
    if (view(part.name) == name) return part;
  }
  throw std::out_of_range("the kit has no " + std::string(name));
}

template <class Error, class Call> Error thrown_by(Call call) {
  try {
    call();
  } catch (const Error &error) {
    return error;
  }
  throw std::logic_error("nothing was thrown");
}

void a_kit_outlives_its_plan(const std::string &design) {
  cabinet::Kit kit = cabinet::Plan(design).cut({5005, 11000, 4200});
  EXPECT(named(kit, "top").finished.x.low == 190 && named(kit, "top").finished.x.high == 4815);
}

void a_bad_design_is_rejected() {
  auto rejected = thrown_by<cabinet::Rejected>([] { cabinet::Plan("# \xff\nflat top 19"); });
  EXPECT(rejected.error->mistake == cabinet_Mistake_undetermined && rejected.error->line.value == 2);
  EXPECT(std::string(rejected.what()).find("line 2: nothing determines top.left") == 0);
  EXPECT(!thrown_by<cabinet::Rejected>([] { cabinet::Plan(std::string_view()); }).error->line.is_some);
}

void a_bad_order_is_refused(const cabinet::Plan &plan) {
  for (int64_t width : {INT64_MIN, int64_t{0}, INT64_MAX}) {
    auto refused = thrown_by<cabinet::Refused>([&] { plan.cut({width, 11000, 4200}); });
    EXPECT(refused.refusal->kind == cabinet_Refusal_bad_size);
  }

  auto refused = thrown_by<cabinet::Refused>([&] { plan.cut({380, 11000, 4200}); });
  EXPECT(refused.refusal->kind == cabinet_Refusal_too_small && view(refused.refusal->too_small) == "bottom");
  EXPECT(std::string(refused.what()) == "there's no room for bottom");
}

void threads_share_a_plan(const cabinet::Plan &plan) {
  std::vector<std::thread> threads;
  for (int64_t first = 4000; first < 4004; first++) {
    threads.emplace_back([&plan, first] {
      for (int64_t width = first; width < 40000; width += 997) {
        cabinet::Kit kit = plan.cut({width, 11000, 4200});
        EXPECT(named(kit, "right_side").finished.x.high == width);
      }
    });
  }
  for (std::thread &thread : threads) thread.join();
}

}  // namespace

int main(int count, char **arguments) {
  EXPECT(count == 2);
  std::stringstream design;
  design << std::ifstream(arguments[1]).rdbuf();
  cabinet::Plan plan(design.str());

  a_kit_outlives_its_plan(design.str());
  a_bad_design_is_rejected();
  a_bad_order_is_refused(plan);
  threads_share_a_plan(plan);
}
