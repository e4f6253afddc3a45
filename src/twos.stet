// Shoots the film on twos, so that each drawing stays for two frames.
part of plan

// The frame whose drawing this frame shows on twos. The pairs start again at each
// footfall, since one on the second frame of a pair would be drawn later than it's listed.
pub fn Plan.on_twos(self, frame: Size) -> Int {
  claim max(frame - 1, 0) <= result <= frame
  claim every step in @steps {
    (step.listed_frame() <= result) == (step.listed_frame() <= frame)
  }

  claim if every step in @steps { step.listed_frame() % 2 == 0 } { result % 2 == 0 }
  claim never panics

  proof holds_never_overlap(self, @steps.size)

  landed = @steps.partition_point(step => step.listed_frame() <= frame)
  prove @has_shown(landed, frame)

  latest = @steps.get(landed - 1) else return frame - frame % 2
  footfall = latest.listed_frame()

  // After a hold, the pairs count back from the next footfall. Any odd frame is then in the hold,
  // where it can't be seen.
  beat = if latest.hold() > 0 { @steps[landed].listed_frame() } else { footfall }
  max(frame - (frame - beat).floor_mod(2), footfall)
}

// Whether this is the one frame that's left over, in an odd number of them before a footfall.
spec fn Plan.is_left_over(self, frame: Int) -> Bool {
  any i, step in @steps {
    since = if i == 0 { 0 } else { @steps[i - 1].listed_frame() }
    is_held = i > 0 and @steps[i - 1].hold() > 0
    (step.listed_frame() - since) % 2 == 1
      and frame == if is_held { since } else { step.listed_frame() - 1 }
  }
}

// A drawing first shows on its own frame, and stays for the next unless it's left over.
pub proof fn a_drawing_stays_for_two_frames(plan: Plan, frame: Int) {
  require 0 <= frame < plan.frame_count()
  claim (plan.on_twos(frame + 1) == frame)
    == (plan.on_twos(frame) == frame and not plan.is_left_over(frame))

  holds_never_overlap(plan, plan.steps.size)
  count = plan.steps.find_where(step => frame < step.landing_frame()) else plan.steps.size
  prove plan.has_shown(count, frame)
}

// The sound of a footfall is never heard before or after the foot is seen to land.
pub proof fn a_foot_lands_on_its_listed_frame_on_twos(plan: Plan, index: Int) {
  require 0 <= index < plan.steps.size

  spec step = plan.steps[index]
  claim plan.placement(step.foot, plan.tick_shown(plan.on_twos(step.listed_frame() - 1)))
    == :swinging(step)
  claim plan.placement(step.foot, plan.tick_shown(plan.on_twos(step.listed_frame())))
    == :planted(step.to)

  // Neither a hold nor another step comes between a foot's last tick in the air and its landing.
  holds_never_overlap(plan, plan.steps.size)
  steps_never_overlap(plan.scene, plan.steps, plan.steps.size)
}

pub proof fn no_hold_is_cut_short_on_twos(plan: Plan, index: Int, frame: Size) {
  require 0 <= index < plan.steps.size

  spec step = plan.steps[index]
  claim if 0 <= frame - step.listed_frame() <= step.hold() {
    plan.tick_shown(plan.on_twos(frame)) == step.land_tick
  }

  // The next footfall comes after the hold, so it can't end the hold early.
  holds_never_overlap(plan, plan.steps.size)
}
