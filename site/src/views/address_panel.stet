import icons { Icon }
import ../rules/address { Address, lane_name }
import ../rules/block { Block }
import ../rules/patch { Patch }
import ../rules/pavement { levels }
import ../rules/spot { Spot }
import ../state/viewpoint
import ../state/wayfinding
import ./blocks { Blocks }
import ./patches { Marked }
import ./paths
import ./wording

pub view AddressPanel() {
  var typed = ""

  <div class="stack" role="status">
    if wayfinding.marked is some(found) {
      <Details of={found}/>
    } else {
      <h2>"Tap any stone"</h2>
      <p>
        "Five families of lanes, A to E, wind across the plaza. Each stone lies where two of them cross, and that pair is its address for good."
      </p>
    }
  </div>
  <form on.submit={wayfinding.go_to_written(@typed)}>
    <label for="address">"Go to an address"</label>
    <div class="input">
      <input
        id="address"
        placeholder="A12 C-7"
        autocomplete="off"
        spellcheck="false"
        value={edit @typed}
      />
      <button class="small">"Go"</button>
    </div>
    <p id="advice" class="danger" role="alert">{wayfinding.advice}</p>
  </form>
  <div class="row">
    <button on.click={wayfinding.go_far_away()}><Icon name={icons.dices}/>"Somewhere far"</button>
    <button on.click={wayfinding.go_to_spot(Spot {})}>"Back to the start"</button>
  </div>
}

view Details(of: Address) {
  // The browser may be at this link already, and then only the click says to go. With a key held,
  // the link opens somewhere else.
  fn follow(event: PointerEvent) {
    if not (event.ctrl or event.meta or event.shift or event.alt) { wayfinding.go_to(of) }
  }

  <h2 id="written">{of.written()}</h2>
  <p id="whereabouts">
    "A {of.stone.shape.name} {if of.level == 0 { "stone" } else { "tile" }}, {wording.way(of.position())} of the start."
  </p>
  <ul class="legend">
    for index, lane in of.lanes() key index {
      <li class="key-lane lane-{index}">"Lane {lane_name(lane)}"</li>
    }
  </ul>
  if of.is_in_reach() {
    <p><a href="?at={of.written()}" on.click={follow(event)}>"Link to this address"</a></p>
  } else {
    <p>"It’s just beyond where this page can take you, so it has no link."</p>
  }
}

pub view AddressMarks() {
  found = wayfinding.marked else return
  lens = viewpoint.camera.lens(found.level)

  if viewpoint.camera.level() == found.level {
    <g class="lanes">
      <Blocks lens={lens}>
        view content(each_block) { <Lanes of={each_block} through={found}/> }
      </Blocks>
    </g>
  }
  if Patch.of(lens.on, [found.stone]) is some(lone) {
    <Marked class="addressed" of={lone} lens={lens}/>
  }
}

view Lanes(of: Block, through: Address) {
  live stones = of.stones()

  for index, lane in through.lanes() key index {
    along = @stones.filter(stone => stone.is_on(lane))
    <path class="lane-{index}" d={paths.of_stones(levels[of.level], along, of.middle())}/>
  }
}
