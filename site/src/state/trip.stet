// The visitor's trip to a twin.
import ../rules/framing { Subject }
import ../rules/layers
import ../rules/motion { Motion }
import ../rules/patch { Patch }
import ../rules/signposts { Target }
import ../rules/spot { Spot }
import ../rules/twins { Twin }
import ./covers
import ./viewpoint

// `index` is the twin's place in the list.
pub data Trip { original: Patch, twin: Twin, index: Int, is_at_twin: Bool = true }

pub fn Trip.here(self) -> read Patch {
  if @is_at_twin { @twin.patch } else { @original }
}

pub fn Trip.there(self) -> read Patch {
  if @is_at_twin { @original } else { @twin.patch }
}

// The motion from the end that the visitor is at to the other.
pub fn Trip.away(self) -> Motion {
  if @is_at_twin { @twin.motion.inverse() } else { @twin.motion }
}

pub fn Trip.first_fault(self) -> Spot? {
  step = try @twin.likeness.to_fault
  @here().center + if @is_at_twin { @twin.motion.apply_to_step(step) } else { step }
}

pub var current: Trip? = none

// A likeness can be wide, so on a trip the stones don't merge until they're very small.
pub live is_holding =
  @current is some(it) and layers.held_opacity(it.original.on.level, viewpoint.camera.height) > 0.0

pub live layers_seen = match @current {
  some(it) => layers.seen_while_holding(it.original.on.level, viewpoint.camera.height)
  none => layers.seen_from(viewpoint.camera.height)
}

// From any higher, there would be too many stones to compare between frames.
pub live shows_faults =
  @current is some(it) and viewpoint.camera.height < F64(it.original.on.level) + 3.6

// A tracing of the patch comes along on the trip. This is the share of the way that it has come.
pub var carried: F64? = none

action carry_tracing() {
  restart if running

  await viewpoint.ease(2200.0, share => @carried = share)
  @carried = none
}

pub fn start(take next: Trip) {
  here = next.here()
  radius = max(here.radius, next.twin.likeness.radius + 1.0)
  ceiling = F64(here.on.level) + layers.most_held
  viewpoint.fly_over(here.on, here.center, radius: radius, ceiling: ceiling)
  @current = next
  if not viewpoint.prefers_stillness() { carry_tracing() }
}

pub fn go_to_other_end() {
  if @current is some(last) { start(Trip { ..last, is_at_twin: not last.is_at_twin }) }
}

pub fn go_to_first_fault() {
  if @current is some(it) and it.first_fault() is some(spot) {
    viewpoint.fly_over(it.original.on, spot)
  }
}

// Where there's height to spare, the first difference is far enough in to need no sign.
fn whole_circle_height(of: Trip) -> F64 {
  (here, controls) = (of.here(), covers.controls)
  whole = Subject(viewpoint.camera, here, of.twin.likeness.radius, controls).whole(camera => {
    fault = of.first_fault() else return true
    pixel = camera.lens(here.on.level).pixel_of(fault)
    signposts.is_in_view(Target { pixel }, camera.frame, controls)
  })

  whole.height
}

pub fn show_whole_circle() {
  if @current is some(it) {
    viewpoint.fly_above(it.here().on, it.here().center, whole_circle_height(it))
  }
}

pub fn end() {
  // Come down to where the stones stay apart by themselves, so that they don't all merge at once.
  if @is_holding and @current is some(last) {
    height = min(viewpoint.camera.height, F64(last.original.on.level))
    viewpoint.jump_to(viewpoint.camera.at_height(height))
  }

  carry_tracing.stop()
  @carried = none
  @current = none
}
