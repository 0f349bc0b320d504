// A depth scene, as a cell captured it.
import half { F16 }
import sha256
import server/store
import ./stated

pub const max_side = 4096
pub const max_bytes = 16 << 20

// The limit keeps a number exact in JavaScript's JSON.
pub type SceneNumber = Int where 0 <= it < 1 << 53
pub type Side = Int where 1 <= it <= max_side
pub type Margin = Int where 0 <= it <= max_side
pub type CupRadius = Int where 2 <= it <= 64
pub type FloorMillimeters = Int where 1 <= it <= 100_000

// The first four are in pixels. The bin's walls lie within `margin` of the grid's edges, and
// whatever is `floor_mm` or more from the camera is its floor.
pub data Layout {
  width: Side,
  height: Side,
  margin: Margin,
  cup_radius: CupRadius,
  floor_mm: FloorMillimeters? = none,
  fill_holes: Bool = false,  // Whether a lone missing pixel gets its depth from those beside it.
}

// A hash of a scene's layout and depths. It tells a retry from another capture with the same
// number.
pub type Digest = [u8; 32]

// `depths` has a little-endian 16-bit float for each pixel, row by row.
pub type Scene {
  pub readonly number: SceneNumber,
  pub readonly layout: Layout,
  pub readonly depths: List<u8>,
  pub readonly digest: Digest,
} where depths.size == 2 * layout.width * layout.height

pub Scene is store.Row

// Returns none unless there's exactly one depth for each pixel.
pub fn Scene.from_upload(number: SceneNumber, layout: Layout, depths: [u8]) -> Scene? {
  claim (result is not none) == (depths.size == 2 * layout.width * layout.height)
  claim if result is some(scene) {
    scene.number == number and scene.layout == layout and scene.depths == depths
  }

  if depths.size != 2 * layout.width * layout.height { return none }

  // An option that isn't used adds nothing, so scenes keep the digests that earlier releases saved.
  var hash = sha256.Sha256.new()
  hash.add("{layout.width} {layout.height} {layout.margin} {layout.cup_radius}")
  if layout.floor_mm is some(floor_mm) { hash.add(" {floor_mm}") }
  if layout.fill_holes { hash.add(" fill_holes") }
  hash.add("\n")
  hash.add(depths)
  Scene { number, layout, depths, digest: hash.digest() }
}

// A distance from the camera. The largest 16-bit float is 65,504.
pub type Micrometers = Int where 0 <= it <= 65_504_000_000

const infinity_bits = 0x7c00  // The patterns above it are NaNs or have a minus sign.

const filling_spread = 5000  // In micrometers. A hole stays if its sides differ by this much.

// The depth that scores, surfaces and counts go by: the camera's, or else a filled one. A scene is
// accepted if there's room to store it, so holes are filled as they're read, and not in a copy.
pub inline fn Scene.depth_at(self, row: Int, column: Int) -> Micrometers? {
  require 0 <= row < @layout.height, 0 <= column < @layout.width
  claim if @is_measured(row, column) or not @layout.fill_holes {
    result == @measured_depth(row, column)
  }

  claim if @layout.fill_holes and not @is_measured(row, column) {
    result == stated.filled_depth(self, row, column)
  }

  // Filling never bridges a step, or makes up a depth that's unlike those around it.
  claim if result is some(depth) and not @is_measured(row, column) {
    every (r, c) in [(row - 1, column), (row + 1, column), (row, column - 1), (row, column + 1)] {
      @layout.is_clear_of(@layout.margin, r, c)
        and @measured_depth(r, c) is some(side)
        and (side - depth).abs() < 5000
    }
  }

  if @measured_depth(row, column) is some(depth) { return depth }
  if @layout.fill_holes { @depth_from_sides(row, column) } else { none }
}

// The mean of the four pixels that share a side with this one. Returns none unless they're all
// clear of the margin, measured and about level.
fn Scene.depth_from_sides(self, row: Int, column: Int) -> Micrometers? {
  require 0 <= row < @layout.height, 0 <= column < @layout.width
  claim result == stated.filled_depth(self, row, column)

  if @layout.clearance(row, column) < 1 { return none }
  left = try @measured_depth(row, column - 1)
  right = try @measured_depth(row, column + 1)
  above = try @measured_depth(row - 1, column)
  below = try @measured_depth(row + 1, column)

  nearest = min(min(left, right), min(above, below))
  farthest = max(max(left, right), max(above, below))
  if farthest - nearest < filling_spread { (left + right + above + below) / 4 } else { none }
}

// Returns none if the depth is missing, which cameras report as zero, a negative number, an
// infinity or a NaN.
pub inline fn Scene.measured_depth(self, row: Int, column: Int) -> Micrometers? {
  require 0 <= row < @layout.height, 0 <= column < @layout.width
  claim (result is not none) == @is_measured(row, column)

  bits = @depths.load_le16(2 * (row * @layout.width + column))
  if bits == 0 or bits >= infinity_bits { return none }
  micrometers_by_bits[Int(bits)]
}

// Looking a depth up is faster than converting it. scenes.tests checks every entry.
const micrometers_by_bits = List.filled_by(infinity_bits, bits => to_micrometers(u16(bits)))

fn to_micrometers(bits: u16) -> Micrometers {
  micrometers = F64(F16.from_bits(bits).to_f32()) * 1e6
  micrometers.to_int(low: 0, high: 65_504_000_000) else panic("a finite depth is in range")
}

// How many pixels lie between this one and the margin. It's negative inside the margin.
pub fn Layout.clearance(self, row: Int, column: Int) -> Int {
  min(min(row, @height - 1 - row), min(column, @width - 1 - column)) - @margin
}

// The 16-bit floats above zero and below infinity are the patterns from 0x0001 to 0x7bff.
pub spec fn Scene.is_measured(self, row: Int, column: Int) -> Bool {
  at = 2 * (row * @layout.width + column)
  0 <= at < @depths.size - 1 and 0x0001 <= Int(@depths[at]) + 256 * Int(@depths[at + 1]) <= 0x7bff
}

// Whether the pixel is in the grid, with at least `border` others between it and each edge.
pub spec fn Layout.is_clear_of(self, border: Int, row: Int, column: Int) -> Bool {
  border <= row < @height - border and border <= column < @width - border
}
