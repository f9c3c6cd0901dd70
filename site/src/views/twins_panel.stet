import icons { Icon }
import ../rules/address { Address }
import ../rules/patch { Patch }
import ../rules/roster { Refusal, Roster }
import ../rules/stone { Stone }
import ../rules/twins { Twin }
import ../state/hunt
import ../state/trip { Trip }
import ../state/viewpoint
import ./patches { Portrait }
import ./presses { OnceButton }
import ./welcome { Suggestions, Welcome }
import ./wording

const searching = "Searching…"

pub view TwinsPanel() {
  if trip.current is some(current) { <Visiting current={current}/> } else { <Choosing/> }
  if hunt.roster is some(roster) { <TwinList roster={roster}/> }
  if hunt.chosen is none { <Suggestions/> }
}

view Visiting(current: Trip) {
  // An added stone can take a center beyond the edge, but a split that's open stays so.
  live is_split_barred = not current.is_split() and not current.can_split()

  <h2>
    match current.layout {
      :whole(:original) => "At your patch"
      :whole(:twin) => "At twin {current.index + 1}"
      :split(_, _) => "Your patch and twin {current.index + 1}"
    }
  </h2>
  <p id="verdict" role="status">{verdict(current.twin)}</p>
  if current.is_split() { <Comparison current={current}/> }
  <ul class="legend">
    if current.twin.likeness.to_fault is not none {
      <li class="key-first">
        <button class="link" on.click={trip.go_to_first_fault()}>"First difference"</button>
      </li>
    }
    <li class="key-fault">
      if trip.shows_faults { "Laid differently" } else { "Descend to see the rest" }
    </li>
  </ul>
  <div class="row">
    <OnceButton
      disabled={@is_split_barred}
      on.click={if current.is_split() { trip.join() } else { trip.split() }}
    >
      <Icon name={if current.is_split() { icons.square } else { icons.columns_2 }}/>
      if current.is_split() { "One picture" } else { "Side by side" }
    </OnceButton>
    <button on.click={trip.show_whole_circle()}><Icon name={icons.scan}/>"Whole circle"</button>
  </div>
  if @is_split_barred {
    <p role="status">"That’s beyond the edge, so the two can’t be shown side by side."</p>
  }
  <div class="row">
    <OnceButton on.click={hunt.come_home()}>
      <Icon name={icons.arrow_left}/>"Back"
    </OnceButton>
    if current.layout is :whole(at) {
      <button on.click={trip.go_to_other_end()}>
        if at == :twin { "Compare from your patch" } else { "Compare from the twin" }
      </button>
    }
  </div>
}

view Comparison(current: Trip) {
  <div id="comparison">
    <p id="pair" role="status">
      if trip.compared is some(pair) {
        <strong>
          if pair.is_same { "Same:" } else { "Laid differently:" }
        </strong>
        " {named(current, pair.original)} at your patch, {named(current, pair.twin)} at the twin."
      } else {
        "Tap a stone in either half to compare the two."
      }
    </p>
    if trip.compared is not none {
      <OnceButton
        disabled={trip.refusal is not none}
        aria-describedby="refusal"
        on.click={hunt.add_compared()}
      >
        <Icon name={icons.plus}/>"Add to my patch"
      </OnceButton>
      <small id="refusal" role="status">
        if trip.refusal is some(refusal) { {reason(refusal)} }
      </small>
    }
  </div>
}

table reason(refusal: Refusal) -> Str {
  :already_in       => "It’s in your patch."
  :too_far          => "It’s too far from your patch."
  :laid_differently => "The two would no longer match."
  :overlapping      => "Your patch and the twin would overlap."
}

fn named(current: Trip, stone: Stone) -> Text {
  "{stone.shape.name} {Address { level: current.original.on.level, stone }.written()}"
}

fn extent(twin: Twin) -> Text {
  radius = wording.paces(twin.likeness.radius * twin.patch.on.side())
  if twin.likeness.to_fault is none { "at least {radius}" } else { radius }
}

// A likeness is measured from the center, which may not be in the patch, and so may not match.
fn differs_at_middle(twin: Twin) -> Bool { extent(twin) == wording.paces(0.0) }

fn verdict(twin: Twin) -> Text {
  if differs_at_middle(twin) {
    return "Your patch matches stone for stone, but the pavement at its middle is laid differently."
  }

  stones = wording.stones(twin.patch.on, twin.likeness.stone_count)
  ending = if twin.likeness.to_fault is none {
    "The comparison stops there."
  } else {
    "Then the likeness fails."
  }

  "The two places match for {extent(twin)} in every direction, which takes in {stones}. {ending}"
}

view Choosing() {
  if hunt.chosen is some(original) { <Chosen original={original}/> } else { <Welcome/> }
  <div class="row">
    <button
      class.primary={hunt.chosen is none}
      on.click={hunt.set_outlining(not hunt.is_outlining)}
    >
      <Icon name={icons.lasso}/>
      if hunt.is_outlining { "Stop outlining" } else { "Outline a patch" }
    </button>
    <button on.click={hunt.choose_middle()}>"Pick one for me"</button>
  </div>
  <p id="findings" role="status">
    if hunt.roster is some(roster) {
      {findings(roster)}
    } else if hunt.chosen is not none {
      {searching}
    }
  </p>
}

view Chosen(original: Patch) {
  <div class="chosen">
    <Portrait class="original" of={original}/>
    <div>
      <h2>"Your patch of {wording.stones(original.on, original.stones.size)}"</h2>
      <small>
        if viewpoint.lens.on == original.on {
          "Tap the plaza to add or remove one."
        } else {
          "A tap on this level starts a new patch."
        }
      </small>
    </div>
    <button class="ghost icon" aria-label="Clear the patch" on.click={hunt.choose(none)}>
      <Icon name={icons.x}/>
    </button>
  </div>
}

fn findings(roster: Roster) -> Text {
  count = roster.count else return searching
  reach = wording.paces(roster.reach * roster.patch.on.side())

  // An added stone moves the centers, and may take a listed twin out of reach.
  var strays = "", listed_within = 0
  for index, row in roster.rows {
    twin = row else continue
    if twin.patch.center.distance_to(roster.patch.center) <= roster.reach {
      listed_within += 1
    } else {
      strays.add(" Twin {index + 1} is now more than {reach} away.")
    }
  }

  if count == 0 {
    return "No twin was found within {reach}. Copies that overlap your patch don’t count. There are twins farther off, and a smaller patch has nearer ones.{strays}"
  }

  next = if count > listed_within {
    " Here are some of the nearest and the most alike."
  } else {
    ""
  }

  "{count.with_noun("twin", "twins")} within {reach}.{next}{strays}"
}

view TwinList(roster: Roster) {
  <ol class="twins">
    for index, row in roster.rows key index {
      <li>
        if row is some(twin) {
          <TwinRow original={roster.patch} twin={twin} index={index}/>
        } else {
          <div class="former">
            <span class="numeral">{index + 1}</span>
            <span class="lines">
              "No longer a twin"<small>"It differs from your larger patch, or overlaps it."</small>
            </span>
          </div>
        }
      </li>
    }
  </ol>
  if roster.wider_reach() is not none {
    <button on.click={hunt.search_farther()}>
      <Icon name={icons.telescope}/>"Search twice as far"
    </button>
  }
}

view TwinRow(original: Patch, twin: Twin, index: Int) {
  <OnceButton
    class="plain"
    aria-pressed={trip.current?.index == index}
    on.click={
      hunt.visit(index)
      Window.scroll_into_view("verdict")
    }
  >
    <span class="numeral">{index + 1}</span>
    <Portrait class="twin" of={twin.patch}/>
    <span class="lines">
      <strong>{wording.way((twin.patch.center - original.center) * twin.patch.on.side())}</strong>
      <small>{wording.facing(twin.motion)}</small>
    </span>
    <span class="lines extent">
      if differs_at_middle(twin) {
        "differs at its middle"
      } else {
        <small>"alike for"</small>{extent(twin)}
      }
    </span>
  </OnceButton>
}
