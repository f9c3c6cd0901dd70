// What the hunt for twins draws on the plaza.
import ../state/hunt
import ../state/viewpoint
import ./patches { Marked }

pub view TwinsMarks() {
  if hunt.chosen is some(original) {
    lens = viewpoint.camera.lens(original.on.level)
    if hunt.search is some(search) {
      for index, twin in search.listed key index {
        <Marked class="twin twin-{index + 1}" of={twin.patch} lens={lens}/>
      }
    }
    <Marked class="original" of={original} lens={lens}/>
  }
}
