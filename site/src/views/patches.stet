// Patches, as they're marked on the plaza and as small pictures.
import ../rules/camera { Lens }
import ../rules/patch { Patch }
import ../rules/stone { Shape }
import ../state/viewpoint
import ./paths

view Stones(of: Patch) {
  for shape in Shape.all {
    alike = of.stones.filter(stone => stone.shape == shape)
    <path class="stone-{shape.name}" d={paths.of_stones(of.on, alike, of.center)}/>
  }
}

pub view Marked(of: Patch, lens: Lens, ...g) {
  // From below its level, a patch lets the smaller stones that it's made of show through.
  <g
    transform={paths.placement(lens, of.center)}
    class.sheer={viewpoint.camera.level() < of.on.level}
    ...
  >
    <Stones of={of}/>
    <path class="rim" d={paths.of_rim(of)}/>
  </g>
}

pub view Portrait(of: Patch, ...svg) {
  live half = of.radius * paths.units * 1.04

  <svg
    class="portrait"
    viewBox="{-@half} {-@half} {2.0 * @half} {2.0 * @half}"
    aria-hidden="true"
    ...
  >
    <Stones of={of}/>
  </svg>
}
