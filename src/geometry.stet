// Lengths, faces and blocks. All of it is in whole tenths of a millimeter, so nothing is rounded.

// 100 m, which no room reaches. It's what keeps every sum and product of lengths from overflowing.
pub const max_length = 1_000_000

// A length, or a position in the cabinet, in tenths of a millimeter.
pub type Length = Int where 0 <= it <= max_length

pub type PositiveLength = Length where it > 0

// x runs from the cabinet's left to its right, y from the floor up, and z from front to back.
pub table Axis | dimension: Str | low_face: Face | high_face: Face {
  x            | "width"        | :left          | :right
  y            | "height"       | :bottom        | :top
  z            | "depth"        | :front         | :back
}

// A side of a block, as someone who stands in front of the cabinet would name it.
pub table Face | axis: Axis | is_high: Bool {
  left         | :x         | false
  right        | :x         | true
  bottom       | :y         | false
  top          | :y         | true
  front        | :z         | false
  back         | :z         | true
}

// The axis that's neither of two different ones.
pub fn third_axis(first: Axis, second: Axis) -> Axis {
  claim result != first and result != second

  if first != :x and second != :x { :x } else if first != :y and second != :y { :y } else { :z }
}

pub fn Face.opposite(self) -> Face {
  claim result.axis == @axis and result != self

  if @is_high { @axis.low_face } else { @axis.high_face }
}

// Half of a diameter, rounded up so that the whole circle lies within it.
pub fn radius(diameter: PositiveLength) -> PositiveLength { (diameter + 1) / 2 }

pub data Point { x: Length, y: Length, z: Length }

pub fn Point.along(self, axis: Axis) -> Length {
  match axis {
    :x => @x
    :y => @y
    :z => @z
  }
}

// The same point, at another position along one axis.
pub fn Point.moved(self, axis: Axis, position: Length) -> Point {
  match axis {
    :x => Point { ..self, x: position }
    :y => Point { ..self, y: position }
    :z => Point { ..self, z: position }
  }
}

// Where something starts and ends along one axis.
pub data Extent { low: Length, high: Length } where low < high

pub fn Extent.length(self) -> Length { @high - @low }

// Extents that only touch don't overlap.
pub fn Extent.overlaps(self, other: Extent) -> Bool { @low < other.high and other.low < @high }

pub fn Extent.touches(self, other: Extent) -> Bool { @low <= other.high and other.low <= @high }

pub fn Extent.contains(self, other: Extent) -> Bool { @low <= other.low and other.high <= @high }

pub fn Extent.union(self, other: Extent) -> Extent {
  Extent { low: min(@low, other.low), high: max(@high, other.high) }
}

// The space that something takes up in the cabinet.
pub data Block { x: Extent, y: Extent, z: Extent }

pub fn Block.along(self, axis: Axis) -> Extent {
  match axis {
    :x => @x
    :y => @y
    :z => @z
  }
}

// The same block, with another extent along one axis.
pub fn Block.resized(self, axis: Axis, extent: Extent) -> Block {
  match axis {
    :x => Block { ..self, x: extent }
    :y => Block { ..self, y: extent }
    :z => Block { ..self, z: extent }
  }
}

// Slices a layer off one face, and returns the layer and what's left, if anything would be.
pub fn Block.slice(self, face: Face, thickness: Length) -> (Block, Block)? {
  extent = @along(face.axis)
  if not 0 < thickness < extent.length() { return none }

  cut = if face.is_high { extent.high - thickness } else { extent.low + thickness }
  lower = @resized(face.axis, Extent { low: extent.low, high: cut })
  upper = @resized(face.axis, Extent { low: cut, high: extent.high })
  if face.is_high { (upper, lower) } else { (lower, upper) }
}

pub fn Block.position_of(self, face: Face) -> Length {
  if face.is_high { @along(face.axis).high } else { @along(face.axis).low }
}

// How far one face would have to move outward to be level with the other block's opposite face.
// It's negative if the face is already past that one.
pub fn Block.gap_to(self, other: Block, face: Face) -> Int {
  distance = other.position_of(face.opposite()) - @position_of(face)
  if face.is_high { distance } else { -distance }
}

pub fn Block.overlaps(self, other: Block) -> Bool {
  @x.overlaps(other.x) and @y.overlaps(other.y) and @z.overlaps(other.z)
}

pub fn Block.touches(self, other: Block) -> Bool {
  claim result == any point: Point { @reaches(point) and other.reaches(point) }

  spec corner = Point {
    x: max(@x.low, other.x.low),
    y: max(@y.low, other.y.low),
    z: max(@z.low, other.z.low),
  }

  prove if @x.touches(other.x) and @y.touches(other.y) and @z.touches(other.z) {
    @reaches(corner) and other.reaches(corner)
  }

  @x.touches(other.x) and @y.touches(other.y) and @z.touches(other.z)
}

// Whether the blocks would overlap if one of them slid far enough along an axis.
pub fn Block.is_in_line_with(self, other: Block, axis: Axis) -> Bool {
  claim result == every each: Axis { each == axis or @along(each).overlaps(other.along(each)) }

  @resized(axis, other.along(axis)).overlaps(other)
}

pub fn Block.contains(self, other: Block) -> Bool {
  @x.contains(other.x) and @y.contains(other.y) and @z.contains(other.z)
}

// The smallest block that contains both.
pub fn Block.union(self, other: Block) -> Block {
  Block { x: @x.union(other.x), y: @y.union(other.y), z: @z.union(other.z) }
}

// Whether a block fills the cube of a tenth of a millimeter whose lowest corner is at x, y and z.
pub spec fn Block.fills(self, x: Int, y: Int, z: Int) -> Bool {
  @x.low <= x < @x.high and @y.low <= y < @y.high and @z.low <= z < @z.high
}

// Whether a point is inside a block or on its surface.
pub spec fn Block.reaches(self, point: Point) -> Bool {
  @x.low <= point.x <= @x.high and @y.low <= point.y <= @y.high and @z.low <= point.z <= @z.high
}

// Blocks overlap exactly when some material would have to be in both.
pub proof fn overlap_is_shared_material(a: Block, b: Block, x: Int, y: Int, z: Int) {
  spec corner = (max(a.x.low, b.x.low), max(a.y.low, b.y.low), max(a.z.low, b.z.low))

  claim if a.fills(x, y, z) and b.fills(x, y, z) { a.overlaps(b) }

  claim if a.overlaps(b) {
    a.fills(corner.0, corner.1, corner.2) and b.fills(corner.0, corner.1, corner.2)
  }
}

// Reads millimeters with at most one decimal place, such as "19" or "0.4".
pub fn read_millimeters(text: Str) -> Length? { Length.of((try Millimeters.read(text)).units) }

// Writes tenths of a millimeter the way that people read them, such as "19.5 mm".
pub fn millimeters(tenths: Int) -> Text {
  "{Millimeters.units(tenths).text().without_trailing_zeros()} mm"
}

type Millimeters = Decimal(1)
