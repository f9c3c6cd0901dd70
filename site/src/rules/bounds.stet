// The proof of no gaps holds for a stone within `stone.last_inner_lane`, which is lane 3e12. These
// bounds carry the camera's own limit, of 1e12 paces, down to that. Each is what the one before it
// gives, rounded up so that a float's error can't matter. They're only for proofs, and the page
// never tests a number against them.

// The proofs cover a picture of up to this many pixels each way.
pub const widest_picture = 1e6

// A lens's scale is a `Scale` times a `SideLength`, which is from 1e-4 to 1e10. These allow a
// factor of two more.
pub const least_lens_scale = 5e-5
pub const most_lens_scale = 2e10

// The next ones are in sides of a level's tiles. None is shorter than a pace, so a lens's center is
// within 1e12.
pub const lens_center = 1.01e12

// A pixel is at most 1.5e6 from the picture's middle. At the least scale, that adds 3e10.
pub const spot_in_view = 1.1e12

// A block is drawn if a stone could stick out of it into view, which adds 1.
pub const spot_by_view = 1.15e12

// A block is 10 wide, so its column and its row are within 1.15e11, and then its middle is within
// 1.2e12 + 5. That's the middle of the circle in which its stones are looked for.
pub const block_number = 120_000_000_000
pub const circle_middle = 2e12

// A circle's radius is far less than the first of these. Its stones' crossings may be 1.4 farther.
pub const circle_radius = 1e11
pub const crossing_radius = 2e11

// The last two count lanes, which are 2.5 apart. A circle's middle is at most √2 × 2e12 from the
// start, which is 1.14e12 lanes.
pub const middle_lane = 2e12

// Its radius adds 8e10 lanes.
pub const rim_lane = 2.5e12
