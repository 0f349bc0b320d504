// This works each depth out from the layout of an IEEE 754 half: a sign, 5 bits of exponent and 10
// of fraction.
test "every 16-bit pattern is read as its depth, or as missing" {
  var depths = List<u8>()
  for bits in 0..65_536 { depths.put_le16(u16(bits)) }
  layout = Layout { width: 512, height: 128, margin: 0, cup_radius: 2 }
  scene = Scene.from_upload(1, layout, depths) else panic("each pixel has a depth")

  for bits in 0..65_536 {
    (is_negative, exponent, fraction) = (bits >= 32_768, bits / 1024 % 32, bits % 1024)
    depth = scene.depth_at(bits / 512, bits % 512)
    if is_negative or bits == 0 or exponent == 31 {
      expect depth is none
    } else {
      steps = if exponent == 0 { fraction } else { (1024 + fraction) << (exponent - 1) }
      expect depth == (steps * 1_000_000) >> 24
    }
  }
}

test "clearance is the distance to the nearest side of the margin" {
  layout = Layout { width: 20, height: 10, margin: 2, cup_radius: 2 }
  for (row, column) in [(2, 9), (7, 9), (5, 2), (5, 17)] {
    expect layout.clearance(row, column) == 0
  }

  for (row, column) in [(1, 9), (8, 9), (5, 1), (5, 18)] {
    expect layout.clearance(row, column) == -1
  }

  expect layout.clearance(4, 9) == 2
}
