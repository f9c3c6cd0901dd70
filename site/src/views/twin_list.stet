// The numbered list of twins.
import icons { Icon }
import ../rules/patch { Patch }
import ../rules/roster { Roster }
import ../rules/twins { Twin }
import ../state/hunt
import ../state/trip
import ./patches { Portrait }
import ./presses { OnceButton }
import ./twin_sentences { differs_at_middle, extent }
import ./wording

pub view TwinList(roster: Roster) {
  <ol class="twins">
    for index, row in roster.rows key index {
      <li>
        if row is some(twin) {
          <TwinRow original={roster.patch} twin={twin} index={index}/>
        } else {
          <div class="former">
            <span class="numeral">{index + 1}</span>
            <span class="lines">
              "No longer a twin"<small>"It differs from your larger patch, or overlaps it."</small>
            </span>
          </div>
        }
      </li>
    }
  </ol>
  if roster.wider_reach() is not none {
    <button on.click={hunt.search_farther()}>
      <Icon name={icons.telescope}/>"Search twice as far"
    </button>
  }
}

view TwinRow(original: Patch, twin: Twin, index: Int) {
  <OnceButton
    class="plain"
    aria-pressed={trip.current?.index == index}
    on.click={
      hunt.visit(index)
      Window.scroll_into_view("verdict")
    }
  >
    <span class="numeral">{index + 1}</span>
    <Portrait class="twin" of={twin.patch}/>
    <span class="lines">
      <strong>{wording.way((twin.patch.center - original.center) * twin.patch.on.side())}</strong>
      <small>{wording.facing(twin.motion)}</small>
    </span>
    <span class="lines extent">
      if differs_at_middle(twin) {
        "differs at its middle"
      } else {
        <small>"alike for"</small>{extent(twin)}
      }
    </span>
  </OnceButton>
}
