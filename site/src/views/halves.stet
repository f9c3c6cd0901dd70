// The two halves of a split picture.
import ../rules/camera { Lens }
import ../rules/outlook { Half, Side }
import ../rules/stone { Stone }
import ../state/trip { Trip }
import ../state/viewpoint
import ./likeness_marks { LikenessMarks }
import ./patches { Marked }
import ./paths
import ./paving { Paving }

pub view Halves(current: Trip) {
  for side in Side.all {
    <Place half={viewpoint.outlook.half(side)} current={current}/>
  }
}

// Each half draws its own place's stones with north up, and then turns the whole drawing.
view Place(half: Half, current: Trip) {
  live size = viewpoint.camera.frame
  live lens = half.camera.lens(current.original.on.level)
  live turn =
    "rotate({half.facing.degrees()}) scale({if half.facing.is_mirrored { -1 } else { 1 }} 1)"
  live back = "translate({-half.camera.frame.x / 2.0} {-half.camera.frame.y / 2.0})"

  <svg
    id="half-{half.side.name}"
    x={half.corner.x}
    y={half.corner.y}
    width={@size.x}
    height={@size.y}
  >
    <g class="place" transform="translate({@size.x / 2.0} {@size.y / 2.0}) {@turn} {@back}">
      for layer in trip.layers_seen {
        <Paving lens={half.camera.lens(layer.level)} layer={layer} facing={half.facing}/>
      }
      <LikenessMarks current={current} side={half.side} lens={@lens}/>
      <Marked class={half.side.name} of={current.patch_at(half.side)} lens={@lens}/>
      if trip.compared is some(pair) {
        <Compared stone={pair.stone_at(half.side)} lens={@lens}/>
      }
    </g>
    <circle class="sight" cx="50%" cy="50%" r="5"/>
  </svg>
}

// A dark line under a light one shows on any stone.
view Compared(stone: Stone, lens: Lens) {
  live center = lens.on.center(stone)
  live outline = paths.of_stones(lens.on, [stone], @center)

  <g class="compared" transform={paths.placement(lens, @center)}>
    <path class="under" d={@outline}/>
    <path class="over" d={@outline}/>
  </g>
}
