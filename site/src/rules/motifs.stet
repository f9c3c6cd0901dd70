// The kinds of corner and rosette that there are to find.
import json { Json }
import ./camera
import ./matching { counterpart }
import ./motion { Motion }
import ./patch { Patch }
import ./pavement { Pavement }
import ./point { Point }
import ./spot { Spot }
import ./stone { Stone }

// Stones meet in seven ways, which their numbers of thick and thin stones tell apart.
pub table Corner | title: Str | thick: Int | thin: Int {
  box            | "Box"      | 2          | 1
  lily           | "Lily"     | 3          | 2
  boat           | "Boat"     | 1          | 2
  crown          | "Crown"    | 3          | 1
  burst          | "Burst"    | 3          | 4
  star           | "Star"     | 5          | 0
  maple          | "Maple"    | 4          | 2
}

// A rosette is a round of stones that looks the same after a fifth of a turn. Its kind is the
// widest that does.
pub table Rosette | title: Str  | radius: F64 {
  bud             | "Bud"       | 1.53
  daisy           | "Daisy"     | 2.61
  rose            | "Rose"      | 4.23
  dahlia          | "Dahlia"    | 8.05
  sunflower       | "Sunflower" | 13.29
  sun             | "Sun"       | 22.17
}

pub type Motif = corner(Corner) | rosette(Rosette)

pub Corner is Json
pub Rosette is Json
pub Motif is Json

pub const corners: List<Motif> = Corner.all.map(kind => Motif.corner(kind))
pub const rosettes: List<Motif> = Rosette.all.map(kind => Motif.rosette(kind))

pub fn Motif.title(self) -> Text {
  match self {
    :corner(kind) => kind.title
    :rosette(kind) => kind.title
  }
}

// A point where stones meet.
pub data Junction { on: Pavement, point: Point }

pub fn Junction.nearest(on: Pavement, spot: Spot) -> Junction {
  points = on.stones_near(spot, 2.0).flat_map(stone => on.corners(stone).list())
  point =
    points.min_by(it => on.spot_of(it).distance_to(spot)) else panic("the pavement has no gaps")
  Junction { on, point }
}

pub fn Junction.spot(self) -> Spot { @on.spot_of(@point) }

pub fn Junction.stones(self) -> List<Stone> {
  @on.stones_near(@spot(), 1.0).filter(stone => @on.corners(stone).has(@point))
}

fn Junction.corner(self) -> Corner {
  stones = @stones()
  thick = stones.count(stone => stone.shape == :thick)
  Corner.all.first_where(kind => kind.thick == thick and kind.thin == stones.size - thick)
    else panic("a Penrose pavement has no other corner")
}

fn Junction.rosette(self) -> Rosette? {
  fifth = Motion { tenths: 2 }.taking(@point, @point)
  var widest: Rosette? = none
  for kind in Rosette.all {
    if @on.stones_near(@spot(), kind.radius).any(stone => counterpart(@on, fifth, stone) is none) {
      break
    }

    widest = kind
  }

  widest
}

// The kind of corner that this is, and then the kind of rosette round it, if there's one.
pub fn Junction.motifs(self) -> List<Motif> {
  corner = @corner()
  if corner == :star and @rosette() is some(kind) { return [:corner(corner), :rosette(kind)] }
  [:corner(corner)]
}

pub fn Junction.patch(self, motif: Motif) -> Patch {
  stones = match motif {
    :corner(_) => @stones()
    :rosette(kind) => @on.stones_near(@spot(), kind.radius)
  }

  Patch.of(@on, stones) else panic("stones meet at a junction")
}

// Every motif turns up near every spot on the plaza, so this soon ends if it starts from one.
pub fn find_nearest(motif: Motif, on: Pavement, spot: Spot) -> Junction {
  // A hint never leads where the camera can't go.
  claim result.on == on and camera.can_reach(on, result.spot())

  var tried = Set<Point>(), radius = 6.0
  loop {
    points =
      Set.of(on.stones_near(spot, radius + 1.0).flat_map(stone => on.corners(stone).list())).keys()
    for point in points.sorted_by(it => on.spot_of(it).distance_to(spot)) {
      junction = Junction { on, point }
      if tried.has(point) or junction.spot().distance_to(spot) > radius { continue }
      if camera.can_reach(on, junction.spot()) and junction.motifs().has(motif) { return junction }
      tried.add(point)
    }

    radius *= 1.5
  }
}
