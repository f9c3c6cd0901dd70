// What the panel says of the pair that's tapped in a split, and the button that adds it.
import icons { Icon }
import ../rules/address { Address }
import ../rules/roster { Refusal }
import ../rules/stone { Stone }
import ../state/hunt
import ../state/trip { Trip }
import ./presses { OnceButton }

pub view Comparison(current: Trip) {
  <div id="comparison">
    <p id="pair" role="status">
      if trip.compared is some(pair) {
        <strong>
          if pair.is_same { "Same:" } else { "Laid differently:" }
        </strong>
        " {named(current, pair.original)} at your patch, {named(current, pair.twin)} at the twin."
      } else {
        "Tap a stone in either half to compare the two."
      }
    </p>
    if trip.compared is not none {
      <OnceButton
        disabled={trip.refusal is not none}
        aria-describedby="refusal"
        on.click={hunt.add_compared()}
      >
        <Icon name={icons.plus}/>"Add to my patch"
      </OnceButton>
      <small id="refusal" role="status">
        if trip.refusal is some(refusal) { {reason(refusal)} }
      </small>
    }
  </div>
}

table reason(refusal: Refusal) -> Str {
  :already_in       => "It’s in your patch."
  :too_far          => "It’s too far from your patch."
  :laid_differently => "The two would no longer match."
  :overlapping      => "Your patch and the twin would overlap."
}

fn named(current: Trip, stone: Stone) -> Text {
  "{stone.shape.name} {Address { level: current.original.on.level, stone }.written()}"
}
