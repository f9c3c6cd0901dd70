// The pavement is drawn in square blocks, so that a pan only has to lay the ones that come into
// view.
import ./bounds
import ./camera { Lens }
import ./pavement { Level, levels }
import ./spot { Spot }
import ./stone { Stone }

const width = 10.0

// A circle of this radius takes in a whole block, whose corners are 0.707 widths from its middle.
const circle_radius = width * 0.72

// A stone belongs to the block that its center is in, and sticks out by less than this.
const overhang = Spot { x: 1.0, y: 1.0 }

pub data Block { level: Level, column: Int, row: Int }

pub fn Block.name(self) -> Text { "{@level}/{@column}/{@row}" }

pub fn Block.middle(self) -> Spot {
  claim if @is_on_plaza() { result.is_within(bounds.circle_middle) }

  Spot { x: F64(@column) + 0.5, y: F64(@row) + 0.5 } * width
}

pub spec fn Block.is_on_plaza(self) -> Bool {
  -bounds.block_number <= @column <= bounds.block_number
    and -bounds.block_number <= @row <= bounds.block_number
}

fn block_at(level: Level, spot: Spot) -> Block {
  claim if spot.is_within(bounds.spot_by_view) { result.is_on_plaza() }

  Block {
    level,
    column: (spot.x / width).floor().to_int_clamped(),
    row: (spot.y / width).floor().to_int_clamped(),
  }
}

pub fn Block.stones(self) -> List<Stone> {
  claim if @is_on_plaza() {
    every stone in result { stone.is_inner() }
  }

  on = levels[@level]
  on.stones_near(@middle(), circle_radius)
    .filter(stone => block_at(@level, on.center(stone)) == self)
}

pub fn in_view(lens: Lens) -> List<Block> {
  claim if lens.is_on_plaza() {
    every block in result { block.is_on_plaza() }
  }

  level = lens.on.level
  first = block_at(level, lens.spot_at(Spot {}) - overhang)
  last = block_at(level, lens.spot_at(lens.frame) + overhang)
  var blocks = List<Block>()
  for row in first.row..=last.row {
    for column in first.column..=last.column { blocks.push(Block { level, column, row }) }
  }

  blocks
}
