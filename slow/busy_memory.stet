// The loads that are too long for test/busy_memory.stet. Run it in an empty folder, with the built
// server's path in PROGRAM, a free port in PORT, and its address in URL.
import /test/support/loads

fn main() {
  loads.send_drawn_scenes("96M", bins: 100)
  loads.send_drawn_scenes("256M", bins: 100)
  loads.replace_rankings_with_huge_scenes("256M", cells: 8)
  loads.replace_rankings_with_huge_scenes("512M", cells: 8)
  loads.crowd_another_cell("256M", 30s)
  loads.crowd_another_cell("512M", 30s)
  loads.replace_a_small_scene_with_too_large_a_one()
}
