// The signs that show the way to the patch, its twins, and the end of a likeness.
import icons { Icon }
import ../rules/patch { Patch }
import ../rules/signposts { Signpost }
import ../rules/spot { Spot }
import ../state/double_click
import ../state/hunt
import ../state/trip { Trip }
import ../state/viewpoint

// A stone that touches a patch has its center within one side of a corner, and a sign's radius is
// up to 0.6 sides while taps go to that level.
const room_for_taps = 1.6

pub view Signs() {
  if trip.current is some(current) {
    <TripSigns current={current}/>
  } else if hunt.chosen is some(original) {
    <TwinSigns original={original}/>
  }
}

fn posts_for(original: Patch, spots: [Spot]) -> List<Signpost> {
  lens = viewpoint.camera.lens(original.on.level)
  signposts.place(spots.map(spot => lens.pixel_of(spot)), lens.frame)
}

view TwinSigns(original: Patch) {
  live posts = posts_for(original, [original.center] + hunt.listed.map(twin => twin.patch.center))
  live is_beside_patch =
    hunt.listed.map(twin => original.has_corner_near(twin.patch.center, room_for_taps))

  // The patch needs no sign while it's in plain view, where one would be in the way of taps.
  if @posts[0].bearing is not none or viewpoint.lens.on != original.on {
    <Sign post={@posts[0]} aria-label="Go to your patch" on.click={hunt.come_home()}>
      <Icon name={icons.house}/>
    </Sign>
  }
  for index, post in @posts[1..] key index {
    // Nor does a twin beside it, whose stones she may want to add.
    if post.bearing is none and @is_beside_patch[index] { continue }
    <Sign post={post} aria-label="Go to twin {index + 1}" on.click={hunt.visit(index)}>
      {index + 1}
    </Sign>
  }
}

view TripSigns(current: Trip) {
  live other_end = current.there().center
  live posts = match current.first_fault() {
    some(fault) => posts_for(current.original, [@other_end, fault])
    none => posts_for(current.original, [@other_end])
  }

  <Sign post={@posts[0]} aria-label="Go to the other end" on.click={trip.go_to_other_end()}>
    if current.is_at_twin { <Icon name={icons.house}/> } else { {current.index + 1} }
  </Sign>
  if @posts.get(1) is some(post) and post.bearing is not none {
    <Sign
      post={post}
      class="to-fault"
      aria-label="Go to the first difference"
      on.click={trip.go_to_first_fault()}
    >
      <Icon name={icons.equal_not}/>
    </Sign>
  }
}

view Sign(post: Signpost, children: view(), on.click, ...button) {
  <button
    class="plain numeral sign"
    class.pointing={post.bearing is not none}
    style.left="{post.pixel.x}px"
    style.top="{post.pixel.y}px"
    on.click={
      double_click.drop_second_half(event)
      on.click()
    }
    ...
  >
    if post.bearing is some(bearing) { <span class="pointer" style.rotate="{bearing}deg"></span> }
    children()
  </button>
}
