// Sets of pixels that take one bit each, since a surface may cover the whole of the largest scene.
import bitset { BitSet }
import ./scenes { Side }

pub data Pixel { row: Int, column: Int }

// Pixels are in order by row and then by column. A set has no room for those before its `origin`,
// so its time and memory go by the rows that it spans, wherever in the scene they are.
pub type PixelSet {
  width: Side,
  origin: Pixel,
  bits: BitSet = BitSet.new(),
  lowest: Size = 0,  // No bit below this is set.
}

pub fn PixelSet.new(width: Side, origin: Pixel) -> PixelSet { PixelSet { width, origin } }

fn PixelSet.bit_of(self, pixel: Pixel) -> Int {
  (pixel.row - @origin.row) * @width + pixel.column - @origin.column
}

fn PixelSet.pixel_at(self, bit: Int) -> Pixel {
  columns = @origin.column + bit
  Pixel { row: @origin.row + columns / @width, column: columns % @width }
}

pub fn PixelSet.has(self, pixel: Pixel) -> Bool {
  0 <= pixel.column < @width and @bits.has(@bit_of(pixel))
}

pub fn PixelSet.add(edit self, pixel: Pixel) {
  require 0 <= pixel.column < @width, (@origin.row, @origin.column) <= (pixel.row, pixel.column)

  bit = @bit_of(pixel)
  @bits.add(bit)
  @lowest = min(@lowest, bit)
}

pub fn PixelSet.pop_first(edit self) -> Pixel? {
  bit = try @bits.first_from(@lowest)
  @bits.remove(bit)
  @lowest = bit
  @pixel_at(bit)
}

// Visits the pixels in order.
pub inline fn PixelSet.each(self, visit: fn(Pixel)) {
  for bit in @bits.iter() { visit(@pixel_at(bit)) }
}
