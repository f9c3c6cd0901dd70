// Shows how far a likeness extends: a circle in which the two places agree, and the stones beyond
// it that differ.
import ../rules/block { Block }
import ../rules/camera { Lens }
import ../rules/matching { counterpart }
import ../rules/motion { Motion }
import ../rules/outlook { Side }
import ../rules/pavement { levels }
import ../state/trip { Trip }
import ./blocks { Blocks }
import ./paths

pub view LikenessMarks(current: Trip, side: Side, lens: Lens) {
  live center = lens.pixel_of(current.patch_at(side).center)
  live radius = current.twin.likeness.radius * lens.scale
  live frame = "M0 0H{lens.frame.x}V{lens.frame.y}H0Z"
  live half_circle = "a{@radius} {@radius} 0 0 0"
  live hole = "M{@center.x - @radius} {@center.y}{@half_circle} {2.0 * @radius} 0{@half_circle} {-2.0 * @radius} 0"

  <path class="veil" d="{@frame}{@hole}"/>
  if trip.shows_differences {
    <g class="differences">
      <Blocks lens={lens}>
        view content(each_block) {
          <Differences of={each_block} away={current.away_from(side)}/>
        }
      </Blocks>
    </g>
  }
  <circle class="likeness" cx={@center.x} cy={@center.y} r={@radius}/>
  if current.first_difference_at(side) is some(spot) {
    <circle class="first-difference" cx={lens.pixel_of(spot).x} cy={lens.pixel_of(spot).y} r="8"/>
  }
}

view Differences(of: Block, away: Motion) {
  live on = levels[of.level]
  live differing = of.stones().filter(stone => counterpart(@on, away, stone) is none)

  <path d={paths.of_stones(@on, @differing, of.middle())}/>
}
