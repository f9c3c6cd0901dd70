// Draws the pavement itself.
import ../rules/block { Block }
import ../rules/camera { Lens }
import ../rules/layers { Layer }
import ../rules/motion { Motion }
import ../rules/pavement { levels }
import ../rules/point { Direction }
import ../rules/stone { Shape }
import ./blocks { Blocks }
import ./paths

// `facing` is how the caller will turn the drawing.
pub view Paving(lens: Lens, layer: Layer, facing: Motion = Motion {}) {
  // Joints are heavy while they're all that shows of a level.
  <g
    class="paving level-{layer.level} quarry-{layer.level % 5}"
    fill-opacity={layer.fill}
    stroke-opacity={layer.joints}
    stroke-width={32.0 + 50.0 * (1.0 - layer.fill)}
  >
    <Blocks lens={lens}>
      view content(each_block) { <Stones of={each_block} facing={facing}/> }
    </Blocks>
  </g>
}

// Stones that lie the same way in the picture share a shade, as if they caught the light together.
// A mirror swaps a stone's first and second families.
fn shade(shape: Shape, family: Direction, facing: Motion) -> Direction {
  facing.apply_to_family(if facing.is_mirrored { shape.partner_of(family) } else { family })
}

view Stones(of: Block, facing: Motion) {
  live stones = of.stones()

  for shape in Shape.all {
    for family in 0..5 {
      alike = @stones.filter(stone => stone.shape == shape and stone.family == family)
      <path
        class="stone-{shape.name} shade-{shade(shape, family, facing)}"
        d={paths.of_stones(levels[of.level], alike, of.middle())}
      />
    }
  }
}
