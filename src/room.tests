// A floor that rises by 15 at position 50.
fn one_stair() -> List<Height> {
  List.filled_by(100, x => if x < 50 { 0 } else { 15 })
}

test "a sole may touch a stair edge, but not straddle it" {
  room = Room(one_stair(), [])
  expect room.is_foothold(30, 50) and room.is_foothold(50, 70)
  expect not room.is_foothold(31, 51) and not room.is_foothold(49, 69)
}

test "a sole may touch a spot's side, but not overlap or cover it" {
  room = Room(one_stair(), [Spot { from: 20, to: 25 }])
  expect room.is_foothold(0, 20) and room.is_foothold(25, 45)
  expect not room.is_foothold(1, 21) and not room.is_foothold(24, 44)
  expect not room.is_foothold(10, 30)
}

test "a sole stays inside the room" {
  room = Room(one_stair(), [])
  expect room.is_foothold(80, 100)
  expect not room.is_foothold(81, 101) and not room.is_foothold(-1, 19)
}

test "a toy on a stair edge rests on the upper tread, and a board follows the floor" {
  expect Room(one_stair(), [Spot { from: 45, to: 55, height: 10 }]).highest(45, 46) == 25
  expect Room(one_stair(), [Spot { from: 45, to: 55 }]).highest(45, 46) == 0
}

test "the taller of two overlapping toys counts" {
  room =
    Room(one_stair(), [Spot { from: 10, to: 20, height: 30 }, Spot { from: 5, to: 25, height: 8 }])
  expect room.highest(0, 5) == 0
  expect room.highest(0, 10) == 8
  expect room.highest(0, 11) == 30
  expect room.highest(20, 50) == 8
}
