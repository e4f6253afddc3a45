// Where each shoe is on each tick, and how it rolls from heel to toe.
import ./body { Body }
import ./geometry { Point, ease, mix }
import ./plan { Foot, Plan, Step }
import ./style { Style }
import ./swing { Swing }
import ./track { Track }

// `lift` is a share of the leg's length. The others are the shoe's pitch as it lands, while it
// bears the weight and as it pushes off.
data Footwork { lift: F64, landing: F64, standing: F64, pushing: F64 }

table footwork(style: Style) -> Footwork {
  :stride => Footwork { lift: 0.11, landing: -26.0, standing: 0.0, pushing: 46.0 }
  :trudge => Footwork { lift: 0.025, landing: -3.0, standing: 0.0, pushing: 20.0 }
  :tiptoe => Footwork { lift: 0.34, landing: 48.0, standing: 38.0, pushing: 58.0 }
}

// The shoe bends at the ball of the foot, which is this far along it.
pub const ball_share = 0.66

// A positive pitch, in degrees, raises the heel while the toes stay flat. A negative one raises the
// toes. Either way the sole stays above its flat outline, so it's clear wherever that outline is.
pub data Shoe { ball: Point, pitch: F64 }

fn Shoe.over(body: Body, heel: Point, pitch: F64) -> Shoe {
  Shoe { ball: heel.moved_turned(F64(body.foot) * ball_share, 0.0, min(pitch, 0.0)), pitch }
}

pub fn ankle_height(body: Body) -> F64 { min(F64(body.foot) * 0.33, F64(body.leg) * 0.12) }

pub fn Shoe.ankle(self, body: Body) -> Point {
  @ball.moved_turned(F64(body.foot) * (0.22 - ball_share), ankle_height(body), @pitch)
}

// Returns one foot's shoe on every tick.
pub fn animate_shoe(plan: Plan, foot: Foot) -> List<Shoe> {
  scene = plan.scene
  pitches = pitch_track(plan, foot).sample(plan.tick_count(), ease)

  // A long shoe rolls less, or it would move the ankle further than the leg can follow.
  roll = min(F64(scene.body.leg) * 0.3 / F64(scene.body.foot), 1.0)

  var shoes = List<Shoe>()
  while shoes.size < plan.tick_count() {
    heels: List<Point> = match plan.placement(foot, shoes.size) {
      :planted(heel) => [Point.at(heel, scene.room.ground[heel])]
      :swinging(step) => airborne_heels(plan, step)
    }

    for heel in heels {
      shoes.push(Shoe.over(scene.body, heel, pitches[shoes.size] * roll))
    }
  }

  shoes
}

// Returns the heel's position on each tick between a step's lift and its landing.
fn airborne_heels(plan: Plan, step: Step) -> List<Point> {
  ground = plan.scene.room.ground

  // The lift is measured from the planted foot, or on stairs the other would rise to the hip.
  climb = max(max(ground[step.from], ground[step.to]) - ground[step.support], 0)
  lift = max(
    footwork(step.style).lift * F64(plan.scene.body.leg) - F64(climb),
    F64(plan.scene.body.leg) * 0.02,
  )
  swing = Swing(plan.scene, step.from, step.to, lift)
  ticks = step.land_tick - step.lift_tick
  List.filled_by(ticks - 1, i => {
    time = F64(i + 1) / F64(ticks)

    // The foot keeps some speed to the end, so that it visibly lands on its `land_tick`.
    swing.heel_at(mix(time, ease(time), 0.7))
  })
}

fn pitch_track(plan: Plan, foot: Foot) -> Track {
  var track = Track(0.0)
  for i, step in plan.steps {
    if step.foot != foot { continue }
    work = footwork(step.style)

    // The heel starts to rise halfway through the other foot's swing.
    track.keep_until(
      if i == 0 { F64(step.lift_tick) / 2.0 } else { plan.steps[i - 1].tick_at(0.5) }
    )
    track.add(F64(step.lift_tick), work.pushing)
    track.add(F64(step.land_tick), landing_pitch(plan, step))
    settled = plan.steps.get(i + 1)?.tick_at(0.15) else step.tick_at(1.4)
    track.add(settled, work.standing)
  }

  track
}

fn landing_pitch(plan: Plan, step: Step) -> F64 {
  max(footwork(step.style).landing, -max_heel_strike(plan, step))
}

// How many degrees the toes may be raised as this step lands. Nobody strikes a stair with their
// heel. Elsewhere, the back of the shoe leans as far as the toes rise, and has to miss whatever is
// behind it on its way down.
fn max_heel_strike(plan: Plan, step: Step) -> F64 {
  room = plan.scene.room
  floor = room.ground[step.to]
  if floor != room.ground[step.support] { return 0.0 }

  var degrees = 90.0
  for x in max(step.from - plan.scene.body.foot, 0)..step.to {
    height = room.skyline[x] - floor
    if height > 0 {
      degrees = min(degrees, F64(step.to - x - 1).atan2(F64(height)).to_degrees())
    }
  }

  degrees
}
