// Guesses at how far the figure reaches, in centimeters, from its proportions alone.
//
// `jester_bounds` measures the figure in one pose, and it's that measure which keeps it in view.
// These guesses have a different job. They set the layout that the picture starts from, which is
// the same for a body however it walks: how much wall shows, how high the floor is, and where a
// gap's words begin. Measuring those too would make them depend on the walk, and would change
// the pictures of scenes that have no fault.
import ./body { Body }

const stoop = 0.5  // how far the neck gets ahead of the hips, in torsos, at a lean of 30°

// About how far past its hips a stooping figure can put a hand, its hat or its collar. If this is
// too small, the camera's measure adds more wall.
pub fn overhang(body: Body) -> F64 {
  hand = F64(body.arm) * 0.9
  hat = F64(body.head) * 1.6
  collar = F64(body.torso) * 0.2
  F64(body.torso) * stoop + max(max(hand, hat), collar)
}

// About how far below the floor a crouching figure's hands can hang, which is negative unless its
// arms are very long. If this is too small, the camera's measure makes it dip with the hands.
pub fn dangle(body: Body) -> F64 {
  arm_and_glove = F64(body.arm) * 1.1
  crouched_shoulder = F64(body.leg + body.torso) * 0.4
  arm_and_glove - crouched_shoulder
}

// No part of the figure gets this far past its last foothold, even as it stoops or raises a knee.
// The camera can't make up for a bad guess here, so this is more generous than `overhang`, and
// test/captions.py tries it on every extreme body.
pub fn past_the_toes(body: Body) -> F64 {
  hand = F64(body.arm)
  hat = F64(body.head) * 1.8
  collar = F64(body.torso) * 0.4
  knee = F64(body.leg) * 0.6
  past_the_hips = max(F64(body.torso) * stoop + max(max(hand, hat), collar), knee)

  // The hips stop short of the middle of the foot.
  past_the_hips - F64(body.foot) / 2.0
}
