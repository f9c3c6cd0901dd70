// The signs that show the way to the patch and its twins.
import icons { Icon }
import ../rules/signposts { Signpost }
import ../state/hunt
import ../state/trip
import ../state/viewpoint

pub view Signs() {
  original = hunt.chosen else return
  lens = viewpoint.camera.lens(original.on.level)

  if trip.current is some(current) {
    <Sign
      post={signposts.place([lens.pixel_of(current.there().center)], lens.frame)[0]}
      label="Go to the other end"
      on.follow={trip.go_to_other_end()}
    >
      if current.is_at_twin { <Icon name={icons.house}/> } else { {current.index + 1} }
    </Sign>
  } else {
    centers = [original.center] + hunt.listed.map(twin => twin.patch.center)
    for number, post in signposts.place(centers.map(spot => lens.pixel_of(spot)), lens.frame)
        key number {
      if number == 0 {
        // The patch needs no sign while it's in view, where one would be in the way of taps.
        if post.bearing is not none or viewpoint.lens.on != original.on {
          <Sign post={post} label="Go to your patch" on.follow={trip.fly_over(original)}>
            <Icon name={icons.house}/>
          </Sign>
        }
      } else {
        <Sign post={post} label="Go to twin {number}" on.follow={hunt.visit(number - 1)}>
          {number}
        </Sign>
      }
    }
  }
}

view Sign(post: Signpost, label: Str, children: view(), on.follow) {
  <button
    class="plain numeral sign"
    aria-label={label}
    style.left="{post.pixel.x}px"
    style.top="{post.pixel.y}px"
    on.click={on.follow()}
  >
    if post.bearing is some(bearing) { <span class="pointer" style.rotate="{bearing}deg"></span> }
    children()
  </button>
}
