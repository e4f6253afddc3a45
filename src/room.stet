// The floor in side view, and what lies on it. Every length is in whole centimeters, and cell x is
// the centimeter from x to x + 1.

// The room is stored cell by cell, so its size needs a bound. This one is a kilometer.
pub const max_extent = 100_000

pub type Position = Int where 0 <= it <= max_extent
pub type Height = Int where -max_extent <= it <= max_extent
pub type Length = Int where 1 <= it <= max_extent

// A place where no foot may land. One with a height, such as a toy, is also in the way of a
// swinging foot. One without, such as a creaky board, isn't.
pub data Spot { from: Position, to: Position, height: Position = 0, name: Text = "" }
  where from < to, "must end after it begins"

pub type Room {
  pub readonly ground: List<Height>,
  pub readonly spots: List<Spot>,
  forbidden: List<Bool>,
  pub readonly skyline: List<Int>,  // the top of the floor, or of whatever stands on it
}
  claim 1 <= @ground.size <= max_extent
  claim @forbidden.size == @ground.size and @skyline.size == @ground.size
  claim every x in 0..@ground.size {
    @forbidden[x] == @spots.any(spot => spot.from <= x < spot.to)
  }
  claim every spot in @spots { spot.to <= @ground.size }
  claim every x in 0..@ground.size { is_top(@ground, @spots, x, @skyline[x]) }
  claim every top in @skyline { -max_extent <= top <= 2 * max_extent }

spec fn Spot.is_toy_at(self, x: Int) -> Bool { @height > 0 and @from <= x < @to }

// The height of a toy's top, if it rests on the highest floor beneath it.
spec fn Spot.top(self, ground: [Height]) -> Int {
  if @to <= ground.size and ground[@from..@to].max() is some(base) { base + @height } else { 0 }
}

// Neither the floor nor a toy is above `top` in cell x, and one of them reaches it.
spec fn is_top(ground: [Height], spots: [Spot], x: Int, top: Int) -> Bool {
  0 <= x < ground.size
    and ground[x] <= top
    and (every spot in spots {
      if spot.is_toy_at(x) { spot.top(ground) <= top }
    })
    and (ground[x] == top or any spot in spots { spot.is_toy_at(x) and spot.top(ground) == top })
}

pub fn Room.new(ground: [Height], spots: [Spot]) -> Room {
  require 1 <= ground.size <= max_extent
  require spots.all(spot => spot.to <= ground.size)
  claim result.ground == ground and result.spots == spots

  Room {
    ground,
    spots,
    forbidden: forbidden_cells(ground.size, spots),
    skyline: skyline_of(ground, spots),
  }
}

fn forbidden_cells(length: Size, spots: [Spot]) -> List<Bool> {
  claim result.size == length
  claim every x in 0..length { result[x] == spots.any(spot => spot.from <= x < spot.to) }

  var cells = List.filled(length, false)
  for spot in spots { cells[spot.from..spot.to].fill(true) }

  cells
}

fn skyline_of(ground: [Height], spots: [Spot]) -> List<Int> {
  claim result.size == ground.size
  claim every x in 0..ground.size { is_top(ground, spots, x, result[x]) }

  var skyline = ground.map(height => Int(height))
  for done, spot in spots {
    invariant every x in 0..ground.size { is_top(ground, spots[..done], x, skyline[x]) }

    if spot.height == 0 { continue }
    top = spot.base(ground) + spot.height
    for x in spot.from..spot.to { skyline[x] = max(skyline[x], top) }
  }

  skyline
}

// A toy that overhangs a stair edge rests on the highest floor beneath it.
pub fn Spot.base(self, ground: [Height]) -> Height {
  ground[@from..@to].max() else panic("a spot is never empty")
}

pub fn Room.length(self) -> Size { @ground.size }

// The rule for landing, in the spec's words: the sole is in the room, on no forbidden spot, and
// across no stair edge.
pub spec fn Room.is_safe(self, heel: Int, toe: Int) -> Bool {
  0 <= heel < toe <= @ground.size
    and (every spot in @spots { toe <= spot.from or spot.to <= heel })
    and (every x in heel..toe { @ground[x] == @ground[heel] })
}

// Whether a sole may rest on the floor from `heel` to `toe`. It may touch an edge or a spot's side.
pub fn Room.is_foothold(self, heel: Int, toe: Int) -> Bool {
  claim result == @is_safe(heel, toe)

  if not (0 <= heel < toe <= @ground.size) { return false }
  for x in heel..toe {
    if @forbidden[x] or @ground[x] != @ground[heel] { return false }
  }

  true
}

// Whether the floor and every toy between two positions stay at or below this height.
pub spec fn Room.is_clear_above(self, height: Int, from: Int, to: Int) -> Bool {
  0 <= from and to <= @ground.size and every x in from..to {
    @ground[x] <= height and every spot in @spots {
      if spot.is_toy_at(x) { spot.top(@ground) <= height }
    }
  }
}

pub spec fn Room.is_highest(self, top: Int, from: Int, to: Int) -> Bool {
  0 <= from < to <= @skyline.size
    and (every x in from..to { @skyline[x] <= top })
    and (any x in from..to { @skyline[x] == top })
}

// The top of the tallest thing between two positions, be it floor or toy.
pub fn Room.highest(self, from: Int, to: Int) -> Int {
  require 0 <= from < to <= @length()
  claim @is_highest(result, from, to)

  @skyline[from..to].max() else panic("the range isn't empty")
}
