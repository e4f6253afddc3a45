// Scenes for the tests of several modules.
import ./body { Body }
import ./room { Height, Room, Spot }
import ./scene { Scene, parse }
import ./style { Style, StyleChange }

// A level floor, with these other members of a scene file.
pub fn level(length: Int, members: Str = `"start": 0`) -> Scene {
  parse("\{\"floor\": [\{\"to\": {length}}], {members}}")
}

// A clear floor that's crossed in one style.
pub fn all_in(style: Style) -> Scene {
  level(500, "\"styles\": [\{\"from\": 0, \"style\": \"{style.name}\"}]")
}

type Run = Int where 1 <= it <= 70
type Rise = Int where -45 <= it <= 45
type ToyHeight = Int where 0 <= it <= 45
type SmallPart = Int where 5 <= it <= 120

// A generated room is a row of these, after enough clear floor for the start.
pub type Piece = clear(Run) | stair(Run, Rise) | spot(Run, ToyHeight) | change(Style)
pub type Pieces = List<Piece> where it.size <= 12
pub data Build { leg: SmallPart, foot: SmallPart }

pub fn generated(pieces: [Piece], build: Build?) -> Scene {
  body = if build is some(b) { Body { leg: b.leg, foot: b.foot } } else { Body {} }
  var ground = List<Height>(), spots = List<Spot>(), styles = List<StyleChange>(), height = 0
  ground.grow_by(body.foot, 0)
  for piece in pieces {
    from = ground.size
    match piece {
      :clear(run) => ground.grow_by(run, height)
      :stair(run, rise) => {
        height += rise
        ground.grow_by(run, height)
      }
      :spot(run, tall) => {
        spots.push(Spot { from, to: from + run, height: tall })
        ground.grow_by(run, height)
      }
      :change(style) => {
        styles.push(StyleChange { from, style })
        ground.grow_by(body.leg, height)
      }
    }
  }

  ground.grow_by(body.foot, height)
  Scene(Room(ground, spots), body, 0, styles)
}

// Whether a point is inside the floor or a toy, by more than a rounding error. It works from the
// spots themselves, and not from the room's skyline.
pub fn is_solid(room: Room, x: F64, y: F64) -> Bool {
  [x - 0.001, x + 0.001].all(side => {
    cell = side.floor().to_int(0, room.length() - 1) else return false
    in_toy = room.spots.any(spot => {
      under = room.ground[spot.from..spot.to].max() else panic("a spot is never empty")
      spot.height > 0 and spot.from <= cell < spot.to and y < F64(under + spot.height) - 0.001
    })

    in_toy or y < F64(room.ground[cell]) - 0.001
  })
}
