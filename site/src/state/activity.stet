// What the visitor is doing, which decides what a tap on the plaza means.
import ../rules/spot { Spot }
import ./collecting
import ./hunt
import ./trip
import ./wayfinding

pub table Activity | title: Str {
  twins            | "Twins"
  album            | "Album"
  addresses        | "Addresses"
}

pub var current = Activity.twins

pub fn switch_to(next: Activity) {
  if next == @current { return }
  hunt.set_outlining(false)
  trip.end()
  @current = next
}

pub live can_outline = @current == :twins and trip.current is none

pub fn tap(pixel: Spot) {
  match @current {
    :twins if trip.is_split => trip.compare_at(pixel)
    :twins => hunt.tap(pixel)
    :album => collecting.tap(pixel)
    :addresses => wayfinding.tap(pixel)
  }
}
