// The whole figure on each tick: knees between hips and ankles, and an upper body to match.
import ./body { Body }
import ./feet { Shoe, animate_shoe }
import ./geometry { Point, mix }
import ./hips { animate_hips }
import ./plan { Plan }
import ./rhythm { by_style, ending, impact }
import ./style { Style }

pub data Leg { knee: Point, ankle: Point, shoe: Shoe }
pub data Arm { elbow: Point, hand: Point }

// Angles are in degrees, clockwise from upright.
pub data Pose {
  hip: Point,
  shoulder: Point,
  neck: Point,
  lean: F64,
  nod: F64,
  smile: F64,  // from -1 for a frown to 1 for a grin
  left_leg: Leg,
  right_leg: Leg,
  left_arm: Arm,
  right_arm: Arm,
}

// `lurch` is added to the lean, and `bob` to the nod, as a foot takes the weight.
data Bearing { lean: F64, lurch: F64, nod: F64, bob: F64, smile: F64 }

table bearing(style: Style) -> Bearing {
  :stride => Bearing { lean: -3.0, lurch: 4.0, nod: -11.0, bob: 3.0, smile: 1.0 }
  :trudge => Bearing { lean: 21.0, lurch: 9.0, nod: 24.0, bob: 10.0, smile: -1.0 }
  :tiptoe => Bearing { lean: 24.0, lurch: -20.0, nod: 4.0, bob: -8.0, smile: 0.15 }
}

// The upper arm swings each way from `rest`, and the elbow bends by `bend`. All are in degrees.
data ArmAction { rest: F64, swing: F64, bend: F64 }

table arm_action(style: Style) -> ArmAction {
  :stride => ArmAction { rest: -8.0, swing: 52.0, bend: 38.0 }
  :trudge => ArmAction { rest: 2.0, swing: 15.0, bend: 7.0 }
  :tiptoe => ArmAction { rest: 6.0, swing: 34.0, bend: 104.0 }
}

// Returns the pose on every tick.
pub fn animate(plan: Plan) -> List<Pose> {
  body = plan.scene.body
  left = animate_shoe(plan, :left)
  right = animate_shoe(plan, :right)
  hips = animate_hips(plan, left, right)
  impacts = impact(plan)
  leans = by_style(plan, style => bearing(style).lean)
  lurches = by_style(plan, style => bearing(style).lurch)
  nods = by_style(plan, style => bearing(style).nod)
  bobs = by_style(plan, style => bearing(style).bob)
  smiles = by_style(plan, style => bearing(style).smile)
  endings = ending(plan)
  last_smile = if plan.gap is none { 1.0 } else { -1.0 }
  rests = by_style(plan, style => arm_action(style).rest)
  swings = by_style(plan, style => arm_action(style).swing)
  bends = by_style(plan, style => arm_action(style).bend)
  strides = by_style(plan, style => F64(style.natural_stride(body)))

  List.filled_by(hips.size, tick => {
    hip = hips[tick]
    lean = leans[tick] + lurches[tick] * impacts[tick]
    shoulder = hip.moved_turned(0.0, F64(body.torso) * 0.84, lean)

    // The arms take their swing from the feet, so they're in opposition however uneven the steps.
    left_lead = (left[tick].ball.x - right[tick].ball.x) / strides[tick]
    swing = swings[tick] * (left_lead * 1.2).tanh()
    Pose {
      hip,
      shoulder,
      neck: hip.moved_turned(0.0, F64(body.torso), lean),
      lean,
      nod: nods[tick] + bobs[tick] * impacts[tick],
      smile: mix(smiles[tick], last_smile, endings[tick]),
      left_leg: Leg.between(body, hip, left[tick]),
      right_leg: Leg.between(body, hip, right[tick]),
      left_arm: Arm.swung(body, shoulder, rests[tick] - swing, bends[tick]),
      right_arm: Arm.swung(body, shoulder, rests[tick] + swing, bends[tick]),
    }
  })
}

// The thigh and the shin are the equal sides of a triangle, whose tip points forward.
fn Leg.between(body: Body, hip: Point, shoe: Shoe) -> Leg {
  ankle = shoe.ankle(body)
  to_ankle = (ankle.x - hip.x).atan2(hip.y - ankle.y)
  bend = (hip.distance(ankle) / F64(body.leg)).acos()
  Leg { knee: hip.hanging(F64(body.leg) / 2.0, (to_ankle + bend).to_degrees()), ankle, shoe }
}

fn Arm.swung(body: Body, shoulder: Point, degrees: F64, bend: F64) -> Arm {
  elbow = shoulder.hanging(F64(body.arm) / 2.0, degrees)
  Arm { elbow, hand: elbow.hanging(F64(body.arm) / 2.0, degrees + bend) }
}
