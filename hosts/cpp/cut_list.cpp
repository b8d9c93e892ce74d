// Prints a design's solving order, or its parts at one size. It stands in for the design program.

#include <fstream>
#include <iostream>
#include <optional>
#include <regex>

#include "cabinet.hpp"

using cabinet::items;
using cabinet::view;

namespace {

std::string mm(int64_t tenths) {
  if (tenths < 0) return "-" + mm(-tenths);
  return std::to_string(tenths / 10) + "." + std::to_string(tenths % 10);
}

// Reads millimeters with at most one decimal place, as tenths.
std::optional<int64_t> read_mm(const std::string &text) {
  std::smatch digits;
  if (!std::regex_match(text, digits, std::regex(R"((\d{1,15})(?:\.(\d))?)"))) return std::nullopt;
  return std::stoll(digits[1]) * 10 + (digits[2].matched ? std::stoll(digits[2]) : 0);
}

std::optional<std::string> read_file(const char *path) {
  std::ifstream file(path, std::ios::binary);
  std::string text;
  for (char byte; file.get(byte);) text += byte;
  if (!file.eof()) return std::nullopt;
  return text;
}

const char *const face_names[] = {"left", "right", "bottom", "top", "front", "back"};

void print_kit(const cabinet_Kit &kit) {
  std::vector<std::vector<cabinet_Hole>> holes_by_part(kit.parts.size);
  for (const cabinet_Dowel &dowel : items(kit.dowels)) {
    for (const cabinet_Hole &hole : {dowel.in_edge, dowel.in_face}) holes_by_part[hole.part].push_back(hole);
  }

  std::vector<std::vector<cabinet_Hinge>> hinges_by_leaf(kit.parts.size);
  for (const cabinet_Hinge &hinge : items(kit.hinges)) {
    hinges_by_leaf[hinge.cup.part].push_back(hinge);
    for (const cabinet_Hole &hole : {hinge.cup, hinge.lower_plate, hinge.upper_plate}) {
      holes_by_part[hole.part].push_back(hole);
    }
  }

  for (const cabinet_Hole &hole : items(kit.pin_holes)) holes_by_part[hole.part].push_back(hole);

  for (size_t index = 0; index < kit.parts.size; index++) {
    const cabinet_Part &part = kit.parts.data[index];
    std::cout << view(part.name) << ": cut " << mm(part.cut.length) << " x " << mm(part.cut.width) << " x "
              << mm(part.cut.thickness) << "\n";
    for (const cabinet_Strip &strip : items(part.strips)) {
      std::cout << "  strip on " << face_names[strip.face] << ": " << mm(strip.length) << " x "
                << mm(strip.thickness) << "\n";
    }
    for (const cabinet_Hole &hole : holes_by_part[index]) {
      std::cout << "  hole in " << face_names[hole.face] << ": " << mm(hole.diameter) << " x " << mm(hole.depth)
                << " at " << mm(hole.center.x) << ", " << mm(hole.center.y) << ", " << mm(hole.center.z) << "\n";
    }
    if (const auto &hinges = hinges_by_leaf[index]; !hinges.empty()) {
      const cabinet_Part &upright = kit.parts.data[hinges[0].lower_plate.part];
      std::cout << "  hinged at " << face_names[hinges[0].edge] << " on " << view(upright.name) << ": "
                << hinges.size() << " hinges, overlay " << mm(hinges[0].overlay) << "\n";
    }
  }
}

int usage() {
  std::cerr << "usage: cut_list DESIGN [WIDTH HEIGHT DEPTH], in millimeters such as 1200 or 398.5\n";
  return 2;
}

}  // namespace

int main(int count, char **arguments) {
  if (count != 2 && count != 5) return usage();
  auto design = read_file(arguments[1]);
  if (!design) {
    std::cerr << "can't read " << arguments[1] << "\n";
    return 2;
  }

  try {
    cabinet::Plan plan(*design);
    if (count == 2) {
      for (const std::string &step : plan.steps()) std::cout << step << "\n";
    } else {
      auto width = read_mm(arguments[2]), height = read_mm(arguments[3]), depth = read_mm(arguments[4]);
      if (!width || !height || !depth) return usage();
      print_kit(*plan.cut({*width, *height, *depth}));
    }
  } catch (const cabinet::Rejected &rejected) {
    std::cerr << "design rejected: " << rejected.what() << "\n";
    return 1;
  } catch (const cabinet::Refused &refused) {
    std::cerr << "order refused: " << refused.what() << "\n";
    return 1;
  }

  return std::cout.flush() ? 0 : 2;
}
