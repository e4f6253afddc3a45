// How awkward a step is. This only chooses among steps that are allowed, so it can be tuned freely.
import ./room { Height, Position }
import ./scene { Scene }
import ./style { style_at }

// No step comes near this cost. It's there to show that a route's total can't overflow.
pub const max_cost = 1_000_000_000_000

// What a foothold asks of any step that lands on it.
pub type Landing { heel: Position, height: Height, natural_stride: Position, crowding: Int }
  claim 0 <= @crowding <= max_cost / 2

pub fn Landing.new(scene: Scene, heel: Int) -> Landing {
  proved require 0 <= heel < scene.room.length()

  Landing {
    heel,
    height: scene.room.ground[heel],
    natural_stride: style_at(scene.styles, heel).natural_stride(scene.body),
    crowding: crowding(scene, heel),
  }
}

// As in the stair builder's rule, a centimeter up or down counts as two along. That makes the
// figure take stairs one at a time. Squaring spreads a correction over several steps.
pub fn Landing.cost_from(self, heel: Position, height: Height) -> Int {
  claim 0 <= result <= max_cost

  error = @heel - heel + 2 * (@height - height).abs() - @natural_stride
  error * error + @crowding
}

// A foot that only just misses a toy or an edge looks like luck, so some space is preferred. The
// toes want more before a tall toy, since the shin leans forward over them.
fn crowding(scene: Scene, heel: Position) -> Int {
  claim 0 <= result <= max_cost / 2

  wanted = scene.body.leg / 6
  toe = heel + scene.body.foot
  wanted_ahead = wanted + toy_ahead(scene, toe) / 3
  var behind = 0, ahead = 0
  while behind < wanted and is_clear_across(scene, heel - behind) { behind += 1 }
  while ahead < wanted_ahead and is_clear_across(scene, toe + ahead) { ahead += 1 }

  3 * ((wanted - behind).pow(2) + (wanted_ahead - ahead).pow(2))
}

// The height of the tallest toy that's just beyond the toes, up to what a foot can pass over.
fn toy_ahead(scene: Scene, toe: Size) -> Int {
  claim 0 <= result <= scene.body.lift()

  room = scene.room
  var tallest = 0
  for x in toe..min(toe + scene.body.leg / 3, room.length()) {
    tallest = max(tallest, room.skyline[x] - room.ground[x])
  }

  min(tallest, scene.body.lift())
}

fn is_clear_across(scene: Scene, x: Int) -> Bool { scene.room.is_foothold(x - 1, x + 1) }
