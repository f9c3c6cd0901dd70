// The visitor's trip to a twin.
import ../rules/framing { Subject }
import ../rules/layers
import ../rules/link { Link }
import ../rules/motion { Motion }
import ../rules/outlook { Side }
import ../rules/pair { Pair }
import ../rules/patch { Patch }
import ../rules/roster { Refusal }
import ../rules/signposts { Target }
import ../rules/spot { Spot }
import ../rules/twins { Twin }
import ./covers
import ./viewpoint

// `index` is the twin's place in the list. In a split, `is_at_twin` says which end she came from.
pub data Trip { original: Patch, twin: Twin, index: Int, is_at_twin: Bool = true }

pub fn Trip.here(self) -> read Patch {
  if @is_at_twin { @twin.patch } else { @original }
}

pub fn Trip.there(self) -> read Patch {
  if @is_at_twin { @original } else { @twin.patch }
}

// The motion from the end that the visitor is at to the other.
pub fn Trip.away(self) -> Motion {
  if @is_at_twin { @twin.motion.inverse() } else { @twin.motion }
}

pub fn Trip.first_fault(self) -> Spot? {
  step = try @twin.likeness.to_fault
  @here().center + if @is_at_twin { @twin.motion.apply_to_step(step) } else { step }
}

pub fn Trip.seen_from(self, side: Side) -> Trip { Trip { ..self, is_at_twin: side == :twin } }

fn Trip.link(self) -> Link { Link.between(@original, @twin.patch, @twin.motion) }

pub fn Trip.can_split(self) -> Bool { @link().allows(@link().from) }

pub var current: Trip? = none

// The stones that were last tapped in a split.
pub var compared: Pair? = none

// Why the compared stone can't be added to the patch, if it can't.
pub live refusal: Refusal? = if @current is some(it) and @compared is some(pair) {
  roster.refusal(it.original, it.twin, pair.original)
} else {
  none
}

// The trip as it's seen from the end that the camera is over. In a split, that's the patch's.
live in_view: Trip? = if viewpoint.is_split { @current?.seen_from(:original) } else { @current }

// A likeness can be wide, so on a trip the stones don't merge until they're very small.
pub live is_holding =
  @current is some(it) and layers.held_opacity(it.original.on.level, viewpoint.camera.height) > 0.0

pub live layers_seen = match @current {
  some(it) => layers.seen_while_holding(it.original.on.level, viewpoint.camera.height)
  none => layers.seen_from(viewpoint.camera.height)
}

// From any higher, there would be too many stones to compare between frames.
pub live shows_faults =
  @current is some(it) and viewpoint.camera.height < F64(it.original.on.level) + 3.6

// A tracing of the patch comes along on the trip. This is the share of the way that it has come.
pub var carried: F64? = none

action carry_tracing() {
  restart if running

  await viewpoint.ease(2200.0, share => @carried = share)
  @carried = none
}

fn stop_tracing() {
  carry_tracing.stop()
  @carried = none
}

// From any higher, the stones would merge.
fn Trip.ceiling(self) -> F64 { F64(@original.on.level) + layers.most_held }

pub fn start(take next: Trip) {
  if viewpoint.is_split and next.can_split() and @current is some(last) {
    if next.index != last.index { @compared = none }
    @current = Trip { ..next, is_at_twin: last.is_at_twin }
    split()
    return
  }

  join()
  here = next.here()
  radius = max(here.radius, next.twin.likeness.radius + 1.0)
  viewpoint.fly_over(here.on, here.center, radius: radius, ceiling: next.ceiling())
  @current = next
  if not viewpoint.prefers_stillness() { carry_tracing() }
}

// Goes on with a larger patch and twin. The same motion links them, so neither half has to move. A
// flight stops, since it may be bound for the smaller patch's center or first difference.
pub fn carry_on(take original: Patch, take twin: Twin) {
  viewpoint.halt()
  if @current is some(last) { @current = Trip { ..last, original, twin } }
}

pub fn go_to_other_end() {
  if @current is some(last) { start(Trip { ..last, is_at_twin: not last.is_at_twin }) }
}

pub fn go_to_first_fault() {
  if @in_view is some(it) and it.first_fault() is some(spot) {
    viewpoint.fly_over(it.original.on, spot)
  }
}

// Where there's height to spare, the first difference is far enough in to need no sign.
fn whole_circle_height(of: Trip) -> F64 {
  (here, controls, bottom) = (of.here(), covers.controls(), covers.bottom)
  whole = Subject(viewpoint.camera, here, of.twin.likeness.radius, controls).whole(camera => {
    fault = of.first_fault() else return true
    pixel = camera.lens(here.on.level).pixel_of(fault)
    signposts.is_in_view(Target { pixel }, camera.frame, controls, bottom)
  })

  whole.height
}

pub fn show_whole_circle() {
  if @in_view is some(it) {
    viewpoint.fly_above(it.here().on, it.here().center, whole_circle_height(it))
  }
}

fn opening_height(of: Trip) -> F64 { min(whole_circle_height(of), of.ceiling()) }

pub fn split() {
  shown = @current?.seen_from(:original) else return
  stop_tracing()
  viewpoint.split(shown.link())
  viewpoint.jump_to(viewpoint.camera.at_height(opening_height(shown)))
}

pub fn go_to_center() {
  if @in_view is some(it) {
    viewpoint.fly_above(it.here().on, it.here().center, opening_height(it))
  }
}

// The pixel is a half's, and it's the same point in either.
pub fn compare_at(pixel: Spot) {
  if @current is some(it) {
    on = it.original.on
    @compared = Pair.at(on, it.link(), viewpoint.camera.lens(on.level).spot_at(pixel))
    Window.scroll_into_view("comparison")
  }
}

pub fn join() {
  @compared = none
  if viewpoint.is_split and @current is some(it) {
    viewpoint.join(if it.is_at_twin { :twin } else { :original })
  }
}

pub fn end() {
  join()

  // Come down to where the stones stay apart by themselves, so that they don't all merge at once.
  if @is_holding and @current is some(last) {
    height = min(viewpoint.camera.height, F64(last.original.on.level))
    viewpoint.jump_to(viewpoint.camera.at_height(height))
  }

  stop_tracing()
  @current = none
}
