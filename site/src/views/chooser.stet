// The top of the Twins tab while there's no trip: the patch, and the ways to choose another.
import icons { Icon }
import ../rules/patch { Patch }
import ../state/hunt
import ../state/viewpoint
import ./patches { Portrait }
import ./twin_sentences { findings, searching }
import ./welcome { Welcome }
import ./wording

pub view Chooser() {
  if hunt.chosen is some(original) { <Chosen original={original}/> } else { <Welcome/> }
  <div class="row">
    <button
      class.primary={hunt.chosen is none}
      on.click={hunt.set_outlining(not hunt.is_outlining)}
    >
      <Icon name={icons.lasso}/>
      if hunt.is_outlining { "Stop outlining" } else { "Outline a patch" }
    </button>
    <button on.click={hunt.choose_middle()}>"Pick one for me"</button>
  </div>
  <p id="findings" role="status">
    if hunt.roster is some(roster) {
      {findings(roster)}
    } else if hunt.chosen is not none {
      {searching}
    }
  </p>
}

view Chosen(original: Patch) {
  <div class="chosen">
    <Portrait class="original" of={original}/>
    <div>
      <h2>"Your patch of {wording.stones(original.on, original.stones.size)}"</h2>
      <small>
        if viewpoint.lens.on == original.on {
          "Tap the plaza to add or remove one."
        } else {
          "A tap on this level starts a new patch."
        }
      </small>
    </div>
    <button class="ghost icon" aria-label="Clear the patch" on.click={hunt.choose(none)}>
      <Icon name={icons.x}/>
    </button>
  </div>
}
