// The top of the Twins tab during a trip.
import icons { Icon }
import ../state/hunt
import ../state/trip { Trip }
import ./comparison { Comparison }
import ./presses { OnceButton }
import ./twin_sentences { verdict }

// What changes with the trip's layout. Both layouts share one view, so that a button keeps the
// focus when the picture is split or joined.
data Offers { heading: Text, switch: Switch, is_barred: Bool = false, to_other_end: Text? = none }

table Switch | label: Str     | icon: icons.Drawing {
  split      | "Side by side" | icons.columns_2
  join       | "One picture"  | icons.square
}

fn Switch.run(self) {
  match self {
    :split => trip.split()
    :join => trip.join()
  }
}

// An added stone can take a center beyond the edge, but a split that's open stays so.
fn offers_of(current: Trip) -> Offers {
  twin = "twin {current.index + 1}"
  match current.layout {
    :whole(at) => Offers {
      heading: if at == :twin { "At {twin}" } else { "At your patch" },
      switch: :split,
      is_barred: not current.can_split(),
      to_other_end: if at == :twin { "Compare from your patch" } else { "Compare from the twin" },
    }
    :split(_) => Offers { heading: "Your patch and {twin}", switch: :join }
  }
}

pub view TripPanel(current: Trip) {
  live offers = offers_of(current)

  <h2>{@offers.heading}</h2>
  <p id="verdict" role="status">{verdict(current.twin)}</p>
  if current.is_split() { <Comparison current={current}/> }
  <ul class="legend">
    if current.twin.likeness.to_first_difference is not none {
      <li class="key-first">
        <button class="link" on.click={trip.go_to_first_difference()}>"First difference"</button>
      </li>
    }
    <li class="key-difference">
      if trip.shows_differences { "Laid differently" } else { "Descend to see the rest" }
    </li>
  </ul>
  <div class="row">
    <OnceButton disabled={@offers.is_barred} on.click={@offers.switch.run()}>
      <Icon name={@offers.switch.icon}/>{@offers.switch.label}
    </OnceButton>
    <button on.click={trip.show_whole_circle()}><Icon name={icons.scan}/>"Whole circle"</button>
  </div>
  if @offers.is_barred {
    <p role="status">"That’s beyond the edge, so the two can’t be shown side by side."</p>
  }
  <div class="row">
    <OnceButton on.click={hunt.come_home()}><Icon name={icons.arrow_left}/>"Back"</OnceButton>
    if @offers.to_other_end is some(label) {
      <button on.click={trip.go_to_other_end()}>{label}</button>
    }
  </div>
}
