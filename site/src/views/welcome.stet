// What a visitor reads before she has chosen a patch.
import icons { Icon }

pub view Welcome() {
  <h2>"Every patch has a twin"</h2>
  <p>
    "Two shapes of stone pave this plaza forever. "
    "The pattern never repeats, yet any piece of it turns up again."
  </p>
}

pub view Suggestions() {
  <ul class="suggestions">
    <li>
      <Icon name={icons.lasso}/>
      <span class="lines">
        <strong>"Choose some stones"</strong>
        <small>"Press Outline a patch and draw a loop, or tap them one by one."</small>
      </span>
    </li>
    <li>
      <Icon name={icons.signpost}/>
      <span class="lines">
        <strong>"Follow a sign to a twin"</strong>
        <small>"See how far the likeness goes, and the fault lines that end it."</small>
      </span>
    </li>
    <li>
      <Icon name={icons.bird}/>
      <span class="lines">
        <strong>"Rise above it all"</strong>
        <small>"The stones merge into larger tiles of the same two shapes, again and again."</small>
      </span>
    </li>
  </ul>
}
