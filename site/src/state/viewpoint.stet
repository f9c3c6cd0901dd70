// Where the visitor is looking from.
import extra/gestures { Motion }
import ../rules/camera { Camera }
import ../rules/spot { Spot }

pub var camera = Camera(Spot { x: 900.0, y: 700.0 })

// The view of the level that a tap or an outline applies to.
pub live lens = @camera.lens(@camera.level())

pub fn resize(frame: Spot) { @camera.frame = frame }

pub fn follow(motion: Motion) {
  @camera = @camera.dragged(Spot { x: motion.dx, y: motion.dy })
    .zoomed(motion.scale, Spot { x: motion.x, y: motion.y })
}
