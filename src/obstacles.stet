// What lies just beyond the toes at a gap. Any of these things may be the cause, or none of them.
import printf
import ./gap { Gap }
import ./room { Room }
import ./scene { Scene }

type Kind = spot(index: Int) | short_tread
data Obstacle { from: Int, to: Int, kind: Kind }

// Level floor from a stair edge to the next edge, or to the floor's end.
spec fn is_tread(room: Room, from: Int, to: Int) -> Bool {
  ground = room.ground
  0 < from < to <= ground.size
    and ground[from - 1] != ground[from]
    and (every x in from..to { ground[x] == ground[from] })
    and (to == ground.size or ground[to] != ground[from])
}

spec fn has_short_tread_at(scene: Scene, from: Int) -> Bool {
  any to in from..from + scene.body.foot { is_tread(scene.room, from, to) }
}

// It begins within a reach of the toes, and is a spot or the first tread that's too short.
spec fn Obstacle.is_in_the_way(self, scene: Scene, toe: Int) -> Bool {
  toe <= @from < toe + scene.body.leg * 6 / 5 and match @kind {
    :spot(index) =>
      scene.room.spots.get(index) is some(spot) and spot.from == @from and spot.to == @to
    :short_tread => is_tread(scene.room, @from, @to)
      and @to - @from < scene.body.foot
      and every earlier in toe..@from { not has_short_tread_at(scene, earlier) }
  }
}

// At a tie, spots come first, in the scene's order.
spec fn Obstacle.rank(self, scene: Scene) -> Int {
  match @kind {
    :spot(index) => index
    :short_tread => scene.room.spots.size
  }
}

fn find_obstacles(scene: Scene, gap: Gap) -> List<Obstacle> {
  require 0 < gap.from < scene.room.length()
  claim every thing: Obstacle { result.has(thing) == thing.is_in_the_way(scene, gap.from) }
  claim every i in 1..result.size {
    (result[i - 1].from, result[i - 1].rank(scene)) < (result[i].from, result[i].rank(scene))
  }

  toe = gap.from
  limit = min(toe + scene.body.reach(), scene.room.length())
  var found = List<Obstacle>()
  for index, spot in scene.room.spots {
    invariant every thing: Obstacle {
      found.has(thing) == (thing.is_in_the_way(scene, toe) and thing.kind is :spot(i) and i < index)
    }

    invariant every later in 0..found.size {
      every earlier in 0..later { found[earlier].rank(scene) < found[later].rank(scene) }
    }

    if toe <= spot.from < limit {
      found.push(Obstacle { from: spot.from, to: spot.to, kind: :spot(index) })
    }
  }

  if first_short_tread(scene, toe, limit) is some(tread) { found.push(tread) }

  found.sorted_by(thing => thing.from)
}

fn first_short_tread(scene: Scene, toe: Int, limit: Int) -> Obstacle? {
  require 0 < toe and limit == min(toe + scene.body.reach(), scene.room.length())
  claim every thing: Obstacle {
    (result == thing) == (thing.kind is :short_tread and thing.is_in_the_way(scene, toe))
  }

  ground = scene.room.ground
  for from in toe..limit {
    if ground[from] == ground[from - 1] { continue }
    length = ground[from..].find_where(height => height != ground[from]) else (ground.size - from)
    if length < scene.body.foot {
      return Obstacle { from, to: from + length, kind: :short_tread }
    }
  }

  none
}

// Returns a line for each thing in the way.
pub fn obstacle_lines(scene: Scene, gap: Gap) -> List<Text> {
  find_obstacles(scene, gap).map(thing => "in the way: {thing.describe(scene)}")
}

fn Obstacle.describe(self, scene: Scene) -> Text {
  place = "from {@from} to {@to}"
  match @kind {
    :spot(index) => {
      name = printf.replace_control_chars(scene.room.spots[index].name)
      if name.is_empty() { "forbidden[{index}] {place}" } else { "{name} {place}" }
    }
    :short_tread => "tread {place}, shorter than the foot of {scene.body.foot}"
  }
}
