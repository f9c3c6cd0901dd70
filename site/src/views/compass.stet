import ../rules/motion { Motion }
import ../rules/spot { Spot }

// Shows where north and east are in a half that's turned by `facing`. The letters stay upright.
pub view Compass(facing: Motion) {
  live north = facing.apply_to_step(Spot { y: -1.0 })
  live east = facing.apply_to_step(Spot { x: 1.0 })

  <svg
    class="compass"
    viewBox="-26 -26 52 52"
    role="img"
    aria-label="North is {from_up(@north)}, and east is {from_up(@east)}."
  >
    <Needle class="east" way={@east} letter="E"/>
    <Needle class="north" way={@north} letter="N"/>
    <circle r="2.5"/>
  </svg>
}

view Needle(way: Spot, letter: Str, ...g) {
  <g ...>
    <line x1={way.x * -6.0} y1={way.y * -6.0} x2={way.x * 11.0} y2={way.y * 11.0}/>
    <text x={way.x * 18.0} y={way.y * 18.0}>{letter}</text>
  </g>
}

fn from_up(way: Spot) -> Text {
  degrees = way.bearing().round().to_int_clamped()
  match degrees {
    0 | 360 => "up"
    180 => "down"
    1..=179 => "{degrees}° right of up"
    else => "{360 - degrees}° left of up"
  }
}

expect from_up(Spot { x: -1e-9, y: -1.0 }) == "up" and from_up(Spot { y: 1.0 }) == "down"
expect from_up(Spot { x: -1.0, y: 1.0 }) == "135° left of up"
