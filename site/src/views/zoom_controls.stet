// The controls that raise and lower the camera.
import icons { Icon }
import ../rules/camera { highest, lowest }
import ../state/trip
import ../state/viewpoint
import ./wording

pub view ZoomControls() {
  live height = viewpoint.camera.height
  live on_show = viewpoint.lens.on

  <div class="zoom-controls plaque" role="group" aria-label="Zoom">
    <p id="level">
      if trip.is_holding {
        <strong>"Comparing"</strong>
        <small>"Merging is held back"</small>
      } else if @on_show.level == 0 {
        <strong>"On the ground"</strong>
        <small>"A stone’s side is one pace"</small>
      } else {
        <strong>"Level {@on_show.level}"</strong>
        <small>"A tile’s side is {wording.paces(@on_show.side())}"</small>
      }
    </p>
    <button disabled={@height <= lowest} on.click={viewpoint.climb(false)}>
      <Icon name={icons.arrow_down}/><span class="word">"Descend"</span>
    </button>
    <input
      type="range"
      aria-label="Height"
      min={lowest}
      max={highest}
      step="0.25"
      value={(@height * 4.0).round() / 4.0}
      on.input={viewpoint.jump_to(viewpoint.camera.at_height(value))}
    />
    <button disabled={@height >= highest} on.click={viewpoint.climb(true)}>
      <Icon name={icons.arrow_up}/><span class="word">"Rise"</span>
    </button>
  </div>
}
