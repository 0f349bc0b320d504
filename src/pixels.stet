// Sets of pixels that take one bit each, since a surface may cover the whole of the largest scene.
import bitset { BitSet }
import ./scenes { Side, max_side }

pub const max_pixels = max_side * max_side

pub data Pixel { row: Int, column: Int }

// Pixels are in order by row and then by column. A set has no room for those before its `origin`,
// so its time and memory go by the rows that it spans, wherever in the scene they are.
pub type PixelSet {
  pub readonly width: Side,
  pub readonly origin: Pixel,
  pub readonly size: Int = 0,
  bits: BitSet = BitSet.new(),
  lowest: Size = 0,  // Where the search for the first pixel starts.
}
  claim is_in_grid(@width, @origin)
  claim @size == count_below(@bits, max_pixels)
  claim every bit: Int {
    if @bits.has(bit) {
      @lowest <= bit < (max_side - @origin.row) * @width - @origin.column
    }
  }

pub fn is_in_grid(width: Side, pixel: Pixel) -> Bool {
  0 <= pixel.row < max_side and 0 <= pixel.column < width
}

pub fn PixelSet.new(width: Side, origin: Pixel) -> PixelSet {
  require is_in_grid(width, origin)
  claim result.width == width and result.origin == origin and result.size == 0
  claim every pixel: Pixel { not result.contains(pixel) }

  PixelSet { width, origin }
}

pub spec fn PixelSet.contains(self, pixel: Pixel) -> Bool {
  opaque

  claim if result { is_in_grid(@width, pixel) }

  is_in_grid(@width, pixel) and @bits.has(@bit_of(pixel))
}

fn PixelSet.bit_of(self, pixel: Pixel) -> Int {
  require is_in_grid(@width, pixel)

  (pixel.row - @origin.row) * @width + pixel.column - @origin.column
}

fn PixelSet.pixel_at(self, bit: Int) -> Pixel {
  proved require @bits.has(bit)
  claim @contains(result) and @bit_of(result) == bit

  columns = @origin.column + bit
  Pixel { row: @origin.row + columns / @width, column: columns % @width }
}

pub fn PixelSet.has(self, pixel: Pixel) -> Bool {
  claim result == @contains(pixel)

  is_in_grid(@width, pixel) and @bits.has(@bit_of(pixel))
}

pub fn PixelSet.add(edit self, pixel: Pixel) {
  require is_in_grid(@width, pixel), (@origin.row, @origin.column) <= (pixel.row, pixel.column)
  claim @width == old @width and @origin == old @origin
  claim every other: Pixel {
    @contains(other) == (other == pixel or (old self).contains(other))
  }

  claim @size == old @size + if (old self).contains(pixel) { 0 } else { 1 }
  claim @size <= max_pixels

  bit = @bit_of(pixel)
  if @bits.add(bit) { @size += 1 }
  @lowest = min(@lowest, bit)
  proof one_more((old self).bits, @bits, bit, max_pixels)
}

pub fn PixelSet.pop_first(edit self) -> Pixel? {
  claim @width == old @width and @origin == old @origin
  claim if result is some(pixel) { (old self).contains(pixel) }
  claim every other: Pixel {
    @contains(other) == (result != other and (old self).contains(other))
  }

  claim if result is none {
    every other: Pixel { not @contains(other) }
  }

  bit = try @bits.first_from(@lowest)
  pixel = @pixel_at(bit)
  @bits.remove(bit)
  @size -= 1
  @lowest = bit
  proof one_more(@bits, (old self).bits, bit, max_pixels)
  pixel
}

// Visits the pixels in order.
pub inline fn PixelSet.each(self, visit: fn(Pixel)) {
  for bit in @bits.iter() { visit(@pixel_at(bit)) }
}

spec fn count_below(bits: BitSet, end: Int) -> Int {
  claim 0 <= result <= max(end, 0)

  if end <= 0 {
    0
  } else {
    count_below(bits, end - 1) + if bits.has(end - 1) { 1 } else { 0 }
  }
}

proof fn one_more(without: BitSet, with_bit: BitSet, bit: Size, end: Int) {
  require every other: Int { with_bit.has(other) == (other == bit or without.has(other)) }
  claim count_below(with_bit, end)
    == count_below(without, end) + if bit < end and not without.has(bit) { 1 } else { 0 }
}
