// A C++17 wrapper for the library's C interface. It frees what the library returns, and throws
// when a design is rejected or an order is refused. Lengths are in tenths of a millimeter.
#pragma once

#include <memory>
#include <stdexcept>
#include <string>
#include <string_view>
#include <vector>

#include "cabinet.h"

// The C types are hidden from other shared objects, so the types that hold them have to be too.
namespace cabinet __attribute__((visibility("hidden"))) {

inline std::string_view view(const cabinet_Text &text) { return {text.data, text.size}; }

// Lets a range-based for loop go over one of the library's lists.
template <class Item> struct Items {
  const Item *first, *last;
  const Item *begin() const { return first; }
  const Item *end() const { return last; }
};

template <class Item> Items<Item> items_at(const Item *data, size_t size) { return {data, data + size}; }
template <class List> auto items(const List &list) { return items_at(list.data, list.size); }

// Takes over a value that the library returned. The last copy of the pointer frees it.
template <class Value> std::shared_ptr<const Value> own(Value value, void (*drop)(Value *)) {
  return std::shared_ptr<Value>(new Value(value), [drop](Value *owned) {
    drop(owned);
    delete owned;
  });
}

inline std::string to_string(cabinet_Text text) { return std::string(view(*own(text, cabinet_drop_Text))); }

// The design can't be compiled. `error` has the kind of mistake and its line.
struct Rejected : std::runtime_error {
  std::shared_ptr<const cabinet_DesignError> error;

  explicit Rejected(std::shared_ptr<const cabinet_DesignError> cause)
      : std::runtime_error(to_string(cabinet_describe_error(cause.get()))), error(cause) {}
};

// The order can't be built. `refusal` has the reason and the parts at fault.
struct Refused : std::runtime_error {
  std::shared_ptr<const cabinet_Refusal> refusal;

  explicit Refused(std::shared_ptr<const cabinet_Refusal> cause)
      : std::runtime_error(to_string(cabinet_describe_refusal(cause.get()))), refusal(cause) {}
};

// A kit owns all of its memory, so it may outlive its plan.
using Kit = std::shared_ptr<const cabinet_Kit>;

// A compiled design. Several threads may cut orders from one at the same time.
class Plan {
 public:
  explicit Plan(std::string_view design) {
    auto result = cabinet_Plan_compile({reinterpret_cast<const uint8_t *>(design.data()), design.size()});
    if (result.kind != cabinet_PlanOrDesignError_ok) throw Rejected(own(result.failed, cabinet_drop_DesignError));
    plan = own(result.ok, cabinet_drop_Plan);
  }

  Kit cut(const cabinet_Order &order) const {
    auto result = cabinet_Plan_cut(plan.get(), &order);
    if (result.kind != cabinet_KitOrRefusal_ok) throw Refused(own(result.failed, cabinet_drop_Refusal));
    return own(result.ok, cabinet_drop_Kit);
  }

  // The solving order, for a designer to read.
  std::vector<std::string> steps() const {
    auto lines = own(cabinet_Plan_describe_steps(plan.get()), cabinet_drop_TextList);
    std::vector<std::string> copies;
    for (const cabinet_Text &line : items(*lines)) copies.emplace_back(view(line));
    return copies;
  }

 private:
  std::shared_ptr<const cabinet_Plan> plan;
};

}  // namespace cabinet
