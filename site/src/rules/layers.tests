import ./camera { Camera }
import ./spot { Spot }

test "from any height, the lowest layer is solid, and the level that taps go to is plain to see" {
  for step in -40..=480 {
    camera = Camera(Spot {}).at_height(F64(step) / 20.0)
    seen = seen_from(camera.height)
    expect seen[0].fill == 1.0 and seen.size <= 3
    expect seen.any(shown => shown.level == camera.level() and shown.joints == 1.0)
  }
}
