// The visitor's trip to a twin.
import ../rules/motion { Motion }
import ../rules/patch { Patch }
import ../rules/twins { Twin }
import ./viewpoint

// `index` is the twin's place in the list.
pub data Trip { original: Patch, twin: Twin, index: Int, is_at_twin: Bool = true }

pub fn Trip.here(self) -> read Patch {
  if @is_at_twin { @twin.patch } else { @original }
}

pub fn Trip.there(self) -> read Patch {
  if @is_at_twin { @original } else { @twin.patch }
}

// The motion from the end that the visitor is at to the other.
pub fn Trip.away(self) -> Motion {
  if @is_at_twin { @twin.motion.inverse() } else { @twin.motion }
}

pub var current: Trip? = none

// A tracing of the patch comes along on the trip. This is the share of the way that it has come.
pub var carried: F64? = none

action carry_tracing() {
  restart if running

  await viewpoint.ease(2200.0, share => @carried = share)
  @carried = none
}

pub fn start(take next: Trip) {
  fly_over(next.here())
  @current = next
  if not viewpoint.prefers_stillness() { carry_tracing() }
}

pub fn go_to_other_end() {
  if @current is some(last) { start(Trip { ..last, is_at_twin: not last.is_at_twin }) }
}

pub fn end() {
  carry_tracing.stop()
  @carried = none
  @current = none
}

pub fn fly_over(goal: Patch) {
  viewpoint.fly_to(viewpoint.camera.showing(goal.on, goal.center, goal.radius))
}
