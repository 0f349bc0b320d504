// Keeps the built server's memory busy with uploads and jobs, which a scenario test can't do.
import ./support/loads

fn main() {
  loads.send_drawn_scenes("160M", bins: 25)
  loads.replace_rankings_with_huge_scenes("256M", cells: 4)
  loads.crowd_another_cell("256M", 10s)
  loads.repeat_and_replace_a_huge_scene("256M")
}
