// Puts the holds between the plan's ticks, to make the film's frames.
part of plan

// The number of frames in the film, holds and all.
pub fn Plan.frame_count(self) -> Int { @tick_count() + (@steps.last()?.earlier_holds else 0) }

// By this frame, there have been this many footfalls.
spec fn Plan.has_shown(self, count: Int, frame: Int) -> Bool {
  0 <= count <= @steps.size
    and (count == 0 or @steps[count - 1].landing_frame() <= frame)
    and (count == @steps.size or frame < @steps[count].landing_frame())
}

// The tick that this frame shows.
pub fn Plan.tick_shown(self, frame: Int) -> Int {
  claim if @has_shown(0, frame) { result == frame }
  claim every i, step in @steps {
    if @has_shown(i + 1, frame) {
      result == max(frame - step.earlier_holds - step.hold(), step.land_tick)
    }
  }

  proof holds_never_overlap(self, @steps.size)

  landed = @steps.partition_point(step => step.listed_frame() <= frame)
  prove @has_shown(landed, frame)

  if landed == 0 { return frame }
  latest = @steps[landed - 1]
  max(frame - latest.earlier_holds - latest.hold(), latest.land_tick)
}

// Each hold is over before the next foot lands.
proof fn holds_never_overlap(plan: Plan, count: Int) {
  require 0 <= count <= plan.steps.size
  claim every later in 0..count {
    every earlier in 0..later {
      step = plan.steps[earlier]
      step.landing_frame() + step.hold() < plan.steps[later].landing_frame()
    }
  }

  if count > 0 { holds_never_overlap(plan, count - 1) }
}

pub proof fn the_film_shows_a_footfall_on_its_listed_frame(plan: Plan, index: Int) {
  require 0 <= index < plan.steps.size
  claim plan.tick_shown(plan.steps[index].listed_frame() - 1) == plan.steps[index].land_tick - 1
  claim plan.tick_shown(plan.steps[index].listed_frame()) == plan.steps[index].land_tick

  steps_never_overlap(plan.scene, plan.steps, plan.steps.size)
}

// The film stands still for each hold, and otherwise goes on by one tick for each frame.
pub proof fn the_film_stops_only_for_holds(plan: Plan, frame: Size) {
  claim if any step in plan.steps { 0 <= frame - step.landing_frame() < step.hold() } {
    plan.tick_shown(frame + 1) == plan.tick_shown(frame)
  } else {
    plan.tick_shown(frame + 1) == plan.tick_shown(frame) + 1
  }

  holds_never_overlap(plan, plan.steps.size)
  count = plan.steps.find_where(step => frame < step.landing_frame()) else plan.steps.size
  prove plan.has_shown(count, frame)
  prove plan.has_shown(count, frame + 1) or plan.has_shown(count + 1, frame + 1)
}

pub proof fn the_film_has_the_whole_plan(plan: Plan) {
  claim plan.tick_shown(0) == 0 and plan.tick_shown(plan.frame_count() - 1) == plan.tick_count() - 1
}
