// What the hunt for twins draws on the plaza.
import ../rules/camera { Lens }
import ../rules/outlook { Side }
import ../state/hunt
import ../state/trip { Trip }
import ../state/viewpoint
import ./likeness_marks { LikenessMarks }
import ./patches { Marked }

pub view TwinsMarks() {
  if hunt.chosen is some(original) {
    lens = viewpoint.camera.lens(original.on.level)
    if trip.current is some(current) {
      <TripMarks current={current} at={current.camera_side()} lens={lens}/>
    } else {
      for index, row in hunt.rows key index {
        twin = row else continue
        <Marked class="twin twin-{index + 1}" of={twin.patch} lens={lens}/>
      }
      <Marked class="original" of={original} lens={lens}/>
    }
  }
}

view TripMarks(current: Trip, at: Side, lens: Lens) {
  live from = lens.pixel_of(current.patch_at(at.other()).center)
  live to = lens.pixel_of(current.patch_at(at).center)

  <LikenessMarks current={current} side={at} lens={lens}/>
  <Marked class="original" of={current.original} lens={lens}/>
  <Marked class="twin" of={current.twin.patch} lens={lens}/>
  if viewpoint.camera.level() >= lens.on.level {
    <line class="route" x1={@from.x} y1={@from.y} x2={@to.x} y2={@to.y}/>
  }
  if trip.carried is some(share) {
    motion = current.away_from(at).inverse()
    pixel = @from + (@to - @from) * share
    width = if motion.is_mirrored { 1.0 - 2.0 * share } else { 1.0 }
    turn = "rotate({F64(motion.degrees()) * share}) scale({width} 1)"
    <g
      class="tracing"
      transform="translate({pixel.x} {pixel.y}) {turn} translate({-@from.x} {-@from.y})"
    >
      <Marked class={at.other().name} of={current.patch_at(at.other())} lens={lens}/>
    </g>
  }
}
