// Draws the pavement itself.
import ../rules/block { Block }
import ../rules/camera { Lens }
import ../rules/layers { Layer }
import ../rules/pavement { levels }
import ../rules/stone { Shape }
import ./blocks { Blocks }
import ./paths

pub view Paving(lens: Lens, layer: Layer) {
  // Joints are heavy while they're all that shows of a level.
  <g
    class="paving level-{layer.level} quarry-{layer.level % 5}"
    fill-opacity={layer.fill}
    stroke-opacity={layer.joints}
    stroke-width={32.0 + 50.0 * (1.0 - layer.fill)}
  >
    <Blocks lens={lens}>
      view content(each_block) { <Stones of={each_block}/> }
    </Blocks>
  </g>
}

// Stones that lie the same way share a shade, as if they caught the light together.
view Stones(of: Block) {
  live stones = of.stones()

  for shape in Shape.all {
    for family in 0..5 {
      alike = @stones.filter(stone => stone.shape == shape and stone.family == family)
      <path
        class="stone-{shape.name} shade-{family}"
        d={paths.of_stones(levels[of.level], alike, of.middle())}
      />
    }
  }
}
