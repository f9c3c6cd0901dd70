// Patches, as they're marked on the plaza and as small pictures.
import ../rules/camera { Lens }
import ../rules/patch { Patch }
import ../rules/stone { Shape }
import ./paths

view Stones(of: Patch) {
  for shape in Shape.all {
    alike = of.stones.filter(stone => stone.shape == shape)
    <path class="stone-{shape.name}" d={paths.of_stones(of.on, alike, of.center)}/>
  }
}

pub view Marked(of: Patch, lens: Lens, ...g) {
  <g transform={paths.placement(lens, of.center)} ...>
    <Stones of={of}/>
    <path class="rim" d={paths.of_rim(of)}/>
  </g>
}

pub view Portrait(of: Patch, ...svg) {
  live half = of.radius * paths.units * 1.04

  <svg
    class="portrait"
    viewBox="{-@half} {-@half} {2.0 * @half} {2.0 * @half}"
    aria-hidden="true"
    ...
  >
    <Stones of={of}/>
  </svg>
}
