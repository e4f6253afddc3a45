// Puts the holds into the plan's frames, to make the film's.
part of plan

// The number of frames in the film, holds and all.
pub fn Plan.film_length(self) -> Int { @frame_count() + (@steps.last()?.held else 0) }

// By this frame of the film, there have been this many footfalls.
spec fn Plan.has_shown(self, count: Int, film_frame: Int) -> Bool {
  0 <= count <= @steps.size
    and (count == 0 or @steps[count - 1].land_frame + @steps[count - 1].held <= film_frame)
    and (count == @steps.size or film_frame < @steps[count].land_frame + @steps[count].held)
}

// The frame of the plan that this frame of the film shows.
pub fn Plan.shown_at(self, film_frame: Int) -> Int {
  claim if @has_shown(0, film_frame) { result == film_frame }
  claim every i, step in @steps {
    if @has_shown(i + 1, film_frame) {
      result == max(film_frame - step.held - step.hold(), step.land_frame)
    }
  }

  proof holds_never_overlap(self, @steps.size)

  landed = @steps.partition_point(step => step.listed_frame() <= film_frame)
  prove @has_shown(landed, film_frame)

  if landed == 0 { return film_frame }
  latest = @steps[landed - 1]
  max(film_frame - latest.held - latest.hold(), latest.land_frame)
}

// Each hold is over before the next foot lands.
proof fn holds_never_overlap(plan: Plan, count: Int) {
  require 0 <= count <= plan.steps.size
  claim every later in 0..count {
    every earlier in 0..later {
      step = plan.steps[earlier]
      step.land_frame + step.held + step.hold()
        < plan.steps[later].land_frame + plan.steps[later].held
    }
  }

  if count > 0 { holds_never_overlap(plan, count - 1) }
}

pub proof fn the_film_shows_a_footfall_on_its_listed_frame(plan: Plan, index: Int) {
  require 0 <= index < plan.steps.size
  claim plan.shown_at(plan.steps[index].listed_frame() - 1) == plan.steps[index].land_frame - 1
  claim plan.shown_at(plan.steps[index].listed_frame()) == plan.steps[index].land_frame

  steps_never_overlap(plan.scene, plan.steps, plan.steps.size)
}

// The film stands still for each hold, and otherwise goes on by one frame at a time.
pub proof fn the_film_stops_only_for_holds(plan: Plan, frame: Size) {
  claim if any step in plan.steps { 0 <= frame - step.land_frame - step.held < step.hold() } {
    plan.shown_at(frame + 1) == plan.shown_at(frame)
  } else {
    plan.shown_at(frame + 1) == plan.shown_at(frame) + 1
  }

  holds_never_overlap(plan, plan.steps.size)
  count = plan.steps.find_where(step => frame < step.land_frame + step.held) else plan.steps.size
  prove plan.has_shown(count, frame)
  prove plan.has_shown(count, frame + 1) or plan.has_shown(count + 1, frame + 1)
}

pub proof fn the_film_has_the_whole_plan(plan: Plan) {
  claim plan.shown_at(0) == 0 and plan.shown_at(plan.film_length() - 1) == plan.frame_count() - 1
}
