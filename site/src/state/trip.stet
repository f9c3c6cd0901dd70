// The visitor's trip to a twin, in one picture or side by side.
import ../rules/framing { Subject }
import ../rules/layers
import ../rules/link { Link }
import ../rules/motion { Motion }
import ../rules/outlook { Side }
import ../rules/pair { Pair }
import ../rules/patch { Patch }
import ../rules/roster { Refusal }
import ../rules/signposts { Target }
import ../rules/spot { Spot }
import ../rules/twins { Twin }
import ./covers
import ./hunt
import ./viewpoint

// A trip is shown in one picture, with the visitor at one end, or else split between both ends. A
// split remembers the end to go back to.
pub type Layout = whole(at: Side) | split(came_from: Side)

// `index` is the twin's place in the list.
pub data Trip { original: Patch, twin: Twin, index: Int, layout: Layout }

pub fn Trip.is_split(self) -> Bool { @layout is :split(_) }

// The end that the camera is over. In a split, the twin's half follows the patch's.
pub fn Trip.camera_side(self) -> Side {
  match @layout {
    :whole(at) => at
    :split(_) => :original
  }
}

pub fn Trip.patch_at(self, side: Side) -> read Patch {
  if side == :twin { @twin.patch } else { @original }
}

// The motion from this end to the other.
pub fn Trip.away_from(self, side: Side) -> Motion {
  if side == :twin { @twin.motion.inverse() } else { @twin.motion }
}

pub fn Trip.first_difference_at(self, side: Side) -> Spot? {
  step = try @twin.likeness.to_first_difference
  @patch_at(side).center + if side == :twin { @twin.motion.apply_to_step(step) } else { step }
}

fn Trip.link(self) -> Link { Link.between(@original, @twin.patch, @twin.motion) }

pub fn Trip.can_split(self) -> Bool { @link().allows(@link().from) }

// From any higher, the stones would merge.
fn Trip.ceiling(self) -> F64 { F64(@original.on.level) + layers.most_held }

// Only these are kept. The patch and the twin are the list's, so they grow with it.
data Visit { index: Int, layout: Layout }

var visit: Visit? = none

fn trip_to(index: Int, layout: Layout) -> Trip? {
  listed = try hunt.roster
  Trip { original: listed.patch, twin: try listed.rows[index], index, layout }
}

pub live current: Trip? = if @visit is some(it) { trip_to(it.index, it.layout) } else { none }

pub live is_split = @current is some(it) and it.is_split()

// The stones that were last tapped in a split. They're kept out of the trip, since a tap would
// otherwise redraw all that shows it.
pub var compared: Pair? = none

// Why the compared stone can't be added to the patch, if it can't.
pub live refusal: Refusal? = if @current is some(it) and @compared is some(pair) {
  roster.refusal(it.original, it.twin, pair.original)
} else {
  none
}

// A likeness can be wide, so on a trip the stones don't merge until they're very small.
pub live is_holding =
  @current is some(it) and layers.held_opacity(it.original.on.level, viewpoint.camera.height) > 0.0

pub live layers_seen = match @current {
  some(it) => layers.seen_while_holding(it.original.on.level, viewpoint.camera.height)
  none => layers.seen_from(viewpoint.camera.height)
}

// From any higher, there would be too many stones to compare between frames.
pub live shows_differences =
  @current is some(it) and viewpoint.camera.height < F64(it.original.on.level) + 3.6

// A tracing of the patch comes along on the trip. This is the share of the way that it has come.
pub var carried: F64? = none

action carry_tracing() {
  restart if running

  await viewpoint.ease(2200.0, share => @carried = share)
  @carried = none
}

fn stop_tracing() {
  carry_tracing.stop()
  @carried = none
}

// Every split opens and closes here, so the camera is linked to a second half just while the trip
// is split.
fn show(next: Trip) {
  if next.is_split() {
    stop_tracing()
    viewpoint.link_halves(next.link())
  } else if @current?.layout is some(:split(came_from)) {
    @compared = none
    viewpoint.unlink_halves(came_from)
  }

  @visit = Visit { index: next.index, layout: next.layout }
}

// In a split, the twin takes the place of the one on show, if it can.
pub fn go_to_twin(index: Int) {
  next = trip_to(index, :whole(:twin)) else return
  if @current is some(last) and last.layout is :split(came_from) and next.can_split() {
    if index != last.index { @compared = none }
    open_split(next, came_from)
  } else {
    fly_to_end(next, :twin)
  }
}

pub fn go_to_other_end() {
  if @current is some(it) and it.layout is :whole(at) { fly_to_end(it, at.other()) }
}

fn fly_to_end(of: Trip, side: Side) {
  show(Trip { ..of, layout: :whole(side) })
  here = of.patch_at(side)
  radius = max(here.radius, of.twin.likeness.radius + 1.0)
  viewpoint.fly_over(here.on, here.center, radius: radius, ceiling: of.ceiling())
  if not viewpoint.prefers_stillness() { carry_tracing() }
}

pub fn go_to_first_difference() {
  if @current is some(it) and it.first_difference_at(it.camera_side()) is some(spot) {
    viewpoint.fly_over(it.original.on, spot)
  }
}

// Where there's height to spare, the first difference is far enough in to need no sign.
fn whole_circle_height(of: Trip) -> F64 {
  (here, controls, bottom) = (of.patch_at(of.camera_side()), covers.controls(), covers.bottom)
  whole = Subject(viewpoint.camera, here, of.twin.likeness.radius, controls).whole(camera => {
    difference = of.first_difference_at(of.camera_side()) else return true
    pixel = camera.lens(here.on.level).pixel_of(difference)
    signposts.is_in_view(Target { pixel }, camera.frame, controls, bottom)
  })

  whole.height
}

fn opening_height(of: Trip) -> F64 { min(whole_circle_height(of), of.ceiling()) }

fn fly_to_center(of: Trip, height: F64) {
  here = of.patch_at(of.camera_side())
  viewpoint.fly_above(here.on, here.center, height)
}

pub fn show_whole_circle() {
  if @current is some(it) { fly_to_center(it, whole_circle_height(it)) }
}

pub fn go_to_center() {
  if @current is some(it) { fly_to_center(it, opening_height(it)) }
}

fn open_split(of: Trip, came_from: Side) {
  next = Trip { ..of, layout: :split(came_from) }
  show(next)
  viewpoint.jump_to(viewpoint.camera.at_height(opening_height(next)))
}

pub fn split() {
  if @current is some(it) and it.layout is :whole(at) { open_split(it, at) }
}

pub fn join() {
  if @current is some(it) and it.layout is :split(came_from) {
    show(Trip { ..it, layout: :whole(came_from) })
  }
}

// The pixel is a half's, and it's the same point in either.
pub fn compare_at(pixel: Spot) {
  if @current is some(it) and it.is_split() {
    on = it.original.on
    @compared = Pair.at(on, it.link(), viewpoint.camera.lens(on.level).spot_at(pixel))
    Window.scroll_into_view("comparison")
  }
}

pub fn end() {
  join()

  // Come down to where the stones stay apart by themselves, so that they don't all merge at once.
  if @is_holding and @current is some(last) {
    height = min(viewpoint.camera.height, F64(last.original.on.level))
    viewpoint.jump_to(viewpoint.camera.at_height(height))
  }

  stop_tracing()
  @visit = none
}
