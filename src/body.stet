// The figure's proportions, in centimeters, and how far they let it step.

pub type Part = Int where 5 <= it <= 500

// The knee and the elbow are halfway along their limbs.
pub data Body {
  leg: Part = 80,  // from the hip to the ankle
  foot: Part = 24,
  torso: Part = 50,  // from the hip to the neck
  arm: Part = 56,
  head: Part = 30,
}

// The longest step, from heel to heel. A rise or a drop uses up as much of it as its height.
pub fn Body.reach(self) -> Int { @leg * 6 / 5 }

// The most that a step can climb, descend or pass over.
pub fn Body.lift(self) -> Int { @leg / 2 }

// About how much room the figure takes, with its hat. The picture is scaled to this.
pub fn Body.stature(self) -> Int { max(@leg + @torso + @head * 2, max(@arm, @foot) * 3 / 2) }

// Lettering and trim are drawn for a figure of this stature, and scaled to the real one.
pub const usual_stature = 190.0

pub fn Body.trim_scale(self) -> F64 { F64(@stature()) / usual_stature }

expect Body {}.reach() == 96 and Body {}.lift() == 40
