// The signs that show the way to the patch, its twins, and the end of a likeness.
import icons { Icon }
import ../rules/outlook { Side }
import ../rules/patch { Patch }
import ../rules/signposts { Signpost, Target }
import ../rules/spot { Spot }
import ../state/covers
import ../state/hunt
import ../state/trip { Trip }
import ../state/viewpoint
import ./compass { Compass }
import ./presses { OnceButton }

// A stone that touches a patch has its center within one side of a corner, and a sign's radius is
// up to 0.6 sides while taps go to that level.
const room_for_taps = 1.6

pub view Signs() {
  if trip.current is some(current) {
    match current.layout {
      :whole(at) => <TripSigns current={current} at={at}/>
      :split(_) => for side in Side.all { <HalfSigns current={current} side={side}/> }
    }
  } else if hunt.chosen is some(original) {
    <TwinSigns original={original}/>
  }
}

fn target(original: Patch, spot: Spot, is_signed_in_view: Bool = true) -> Target {
  Target { pixel: viewpoint.camera.lens(original.on.level).pixel_of(spot), is_signed_in_view }
}

fn posts_for(targets: [Target], side: Side = :original) -> List<Signpost?> {
  signposts.place(targets, viewpoint.camera.frame, covers.over(side), bottom: covers.bottom)
}

// Where a sign leads. `row` is a twin's place in the list, and is none for the patch.
data Destination { row: Int?, center: Spot, is_signed_in_view: Bool }

// A twin beside the patch needs no sign while it's in view, since she may want to add its stones.
fn twins_of(original: Patch) -> List<Destination> {
  var found = List<Destination>()
  for row, listed in hunt.rows {
    center = listed?.patch.center else continue
    is_beside_patch = original.has_corner_near(center, room_for_taps)
    found.push(Destination { row, center, is_signed_in_view: not is_beside_patch })
  }

  found
}

view TwinSigns(original: Patch) {
  // This looks at every stone of the patch, so it mustn't depend on the camera.
  live twins = twins_of(original)

  // The patch needs no sign while it's in plain view, where one would be in the way of taps.
  live home = Destination {
    row: none,
    center: original.center,
    is_signed_in_view: viewpoint.lens.on != original.on,
  }

  live destinations = [@home] + @twins
  live posts = posts_for(@destinations.map(it => target(original, it.center, it.is_signed_in_view)))

  for place, destination in @destinations key destination.row {
    post = @posts[place] else continue
    match destination.row {
      none => <Sign post={post} aria-label="Go to your patch" on.click={hunt.come_home()}>
        <Icon name={icons.house}/>
      </Sign>
      some(row) => <Sign post={post} aria-label="Go to twin {row + 1}" on.click={hunt.visit(row)}>
        {row + 1}
      </Sign>
    }
  }
}

view TripSigns(current: Trip, at: Side) {
  live other_end = target(current.original, current.patch_at(at.other()).center)
  live posts = match current.first_difference_at(at) {
    some(difference) =>
      posts_for([@other_end, target(current.original, difference, is_signed_in_view: false)])
    none => posts_for([@other_end])
  }

  if @posts[0] is some(post) {
    <Sign post={post} aria-label="Go to the other end" on.click={trip.go_to_other_end()}>
      if at == :twin { <Icon name={icons.house}/> } else { {current.index + 1} }
    </Sign>
  }
  if @posts is [_, some(post)] { <DifferenceSign post={post}/> }
}

// What floats over one half. Its targets are at the same pixels as the other half's.
view HalfSigns(current: Trip, side: Side) {
  live corner = viewpoint.outlook.half(side).corner
  live facing = viewpoint.outlook.half(side).facing
  live spots =
    [some(current.original.center), current.first_difference_at(:original)].filter_map(spot => spot)
  live posts = posts_for(
    @spots.map(spot => target(current.original, spot, is_signed_in_view: false)),
    side: side,
  )
  live name = if side == :twin { "Twin {current.index + 1}" } else { "Your patch".text() }

  <div
    class="half half-{side.name}"
    role="group"
    aria-label={@name}
    style.left="{@corner.x}px"
    style.top="{@corner.y}px"
    style.width="{viewpoint.camera.frame.x}px"
    style.height="{viewpoint.camera.frame.y}px"
  >
    <div id="label-{side.name}" class="label plaque">
      <Compass facing={@facing}/><strong>{@name}</strong>
    </div>
    if @posts[0] is some(post) {
      <Sign post={post} aria-label="Go to {@name.lower_ascii()}" on.click={trip.go_to_center()}>
        if side == :twin { {current.index + 1} } else { <Icon name={icons.house}/> }
      </Sign>
    }
    if @posts is [_, some(post)] { <DifferenceSign post={post}/> }
  </div>
}

view DifferenceSign(post: Signpost) {
  <Sign
    post={post}
    class="to-first-difference"
    aria-label="Go to the first difference"
    on.click={trip.go_to_first_difference()}
  >
    <Icon name={icons.equal_not}/>
  </Sign>
}

view Sign(post: Signpost, children: view(), on.click, ...button) {
  <OnceButton
    class="plain numeral sign"
    class.pointing={post.bearing is not none}
    style.left="{post.pixel.x}px"
    style.top="{post.pixel.y}px"
    on.click={on.click()}
    ...
  >
    if post.bearing is some(bearing) { <span class="pointer" style.rotate="{bearing}deg"></span> }
    children()
  </OnceButton>
}
