import ../rules/block { Block }
import ../rules/camera { Lens }
import ./paths

// Draws `content` for each block in view. A pan or a zoom only moves it, and doesn't work it out
// again.
pub view Blocks(lens: Lens, content: view(Block)) {
  for each_block in block.in_view(lens) key each_block.name() {
    <g class="block" transform={paths.placement(lens, each_block.middle())}>content(each_block)</g>
  }
}
