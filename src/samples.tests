// Scenes for the other tests.
import half { F16 }
import ./scenes { Layout, Scene, SceneNumber }

// The smallest scene that has room for a cup.
pub const tiny = Layout { width: 5, height: 5, margin: 0, cup_radius: 2 }

// `meters` gives the depth at a row and a column.
pub fn scene_of(layout: Layout, number: SceneNumber = 1, meters: fn(Int, Int) -> F64) -> Scene {
  var depths = List<u8>()
  for row in 0..layout.height {
    for column in 0..layout.width { depths.put_le16(F16.from_f64(meters(row, column)).bits()) }
  }

  Scene.from_upload(number, layout, depths) else panic("each pixel has a depth")
}

pub fn empty_bin(number: SceneNumber) -> Scene { scene_of(tiny, number, (_, _) => 1.0) }
