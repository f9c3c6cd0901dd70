// The patch that the visitor has chosen, and the search for its twins.
import worker
import widgets/toasts
import ../rules/patch { Patch }
import ../rules/roster { Roster }
import ../rules/spot { Spot }
import ../rules/twins { Twin, can_join, first_reach }
import ./trip
import ./viewpoint

// Pick one for me takes the stones within this many sides of the middle. A stone covers 0.81 square
// sides on average, so that's about 26: enough to recognize, and few enough to have twins nearby.
const picked_radius = 2.6

// The patch is kept once: by itself until its twins are found, and then in their list. A trip is to
// a row of that list, so whatever starts a search ends the trip first.
type Progress = no_patch | searching(Patch) | found(Roster)

var progress = Progress.no_patch

pub live chosen: Patch? = match @progress {
  :no_patch => none
  :searching(original) => original
  :found(listed) => listed.patch
}

pub live roster: Roster? = if @progress is :found(listed) { listed } else { none }
pub live rows: List<Twin?> = @roster?.rows else []

// Whether the next drag draws an outline, and doesn't pan.
pub var is_outlining = false

// The pixels of the outline that's being drawn.
pub var trail = List<Spot>()

action look_for(original: Patch, reach: F64) {
  restart if running

  recount.stop()
  @progress = :searching(original)
  found = await worker.run(() => Roster(original, reach))
  @progress = :found(found else Roster(original, reach))
}

// The list stays on show meanwhile.
action recount(grown: Roster) {
  restart if running

  counted = await worker.run(() => grown.counted())
  @progress = :found(counted else grown.counted())
}

pub fn choose(next: Patch?) {
  look_for.stop()
  recount.stop()
  trip.end()
  @is_outlining = false
  if next is some(original) { look_for(original, first_reach) } else { @progress = :no_patch }
}

pub fn visit(index: Int) {
  set_outlining(false)

  // Taking up the offer would change the patch during the trip.
  offer_back.stop()
  trip.go_to_twin(index)
}

// Adds the marked pair's stones to the patch and the twin, and keeps the trip and the list. The
// same motion links them, so neither half has to move.
pub fn add_compared() {
  if trip.refusal is none
      and trip.compared is some(pair)
      and trip.current is some(current)
      and @roster is some(last) {
    grown = last.plus(pair.original)
    if grown.rows[current.index] is none { panic("the twin on show can take the stone") }
    @progress = :found(grown)
    recount(grown)

    // A flight may be bound for the smaller patch's center or first difference.
    viewpoint.halt()
  }
}

pub fn come_home() {
  trip.end()
  if @chosen is some(original) { viewpoint.fly_over(original.on, original.center) }
}

pub fn search_farther() {
  trip.end()
  if @roster is some(last) and last.wider_reach() is some(reach) { look_for(last.patch, reach) }
}

pub fn set_outlining(is_on: Bool) {
  @is_outlining = is_on
  drop_trail()
}

pub fn extend_trail(pixel: Spot) { @trail.push(pixel) }

pub fn drop_trail() { @trail.clear() }

pub fn close_trail() {
  pixels = replace(edit @trail, [])
  lens = viewpoint.lens
  if Patch.inside(lens.on, pixels.map(pixel => lens.spot_at(pixel))) is some(inside) {
    choose(inside)
  } else {
    toasts.show("There’s nothing inside that outline. Try a wider loop.")
  }
}

pub fn choose_middle() {
  lens = viewpoint.lens
  choose(Patch.of(lens.on, lens.on.stones_near(lens.center, picked_radius)))
}

// Adds a stone to the patch or takes it out. One on another level, or far away, starts a new patch.
pub fn tap(pixel: Spot) {
  if trip.current is not none { return }
  (on, spot) = (viewpoint.lens.on, viewpoint.lens.spot_at(pixel))
  stone = on.stone_under(spot)
  if @chosen is some(old_patch) and old_patch.on == on and can_join(old_patch, spot) {
    choose(old_patch.toggled(stone))
  } else {
    if @chosen is some(replaced) and replaced.stones.size > 1 { offer_back(replaced) }
    choose(Patch.of(on, [stone]))
  }
}

action offer_back(take replaced: Patch) {
  overlap if running

  if await toasts.show_with_button("That tap replaced your patch.", "Bring it back") {
    choose(replaced)
  }
}
