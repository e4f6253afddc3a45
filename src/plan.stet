// Puts a route on the clock: which foot moves, from where to where, and on which ticks.
//
// There are two clocks, which run at the same rate:
// - A *tick* is the plan's. Ticks leave out the holds, so the figure is animated without them.
// - A *frame* is the film's, and is what the animator, the list and the picture count by. Each
//   frame shows one tick, and a hold shows its footfall's tick again and again.
part holds, twos

import ./gap { Gap, find_gap, is_across }
import ./geometry { mix }
import ./marks { Mark, mark_at, max_frames }
import ./room { max_extent }
import ./route { find_route, is_route, is_step }
import ./scene { Scene }
import ./style { Style, style_at }
import ./timing { are_on_time, are_usual, retime }

pub type FrameRate = Int where 1 <= it <= 120
pub type Foot = left | right

// A heel goes `from` one foothold `to` another, past the planted heel at `support`. The foot is
// still down on `lift_tick`, and is down again on `land_tick`.
pub data Step {
  foot: Foot,
  style: Style,
  from: Int,
  support: Int,
  to: Int,
  lift_tick: Int,
  land_tick: Int,
  usual_ticks: Int,        // its length, with the pause before it, if it isn't hurried or slowed
  mark: Mark? = none,      // the one that it lands on
  earlier_holds: Int = 0,  // their total, in frames
}

// The frame on which the foot lands.
pub fn Step.listed_frame(self) -> Int { @land_tick + @earlier_holds }

// The claims' own statement of the same frame. They don't call `listed_frame` for it, so that a
// slip there would break a proof, and not change what's proved.
pub spec fn Step.landing_frame(self) -> Int { @land_tick + @earlier_holds }

// How many more frames the figure freezes for once it has landed.
pub fn Step.hold(self) -> Int { @mark?.hold else 0 }

// The time, in ticks, when this share of the swing has passed.
pub fn Step.tick_at(self, share: F64) -> F64 { mix(F64(@lift_tick), F64(@land_tick), share) }

pub type Placement = planted(heel: Int) | swinging(Step)

const opening_ms = 500
const ending_ms = 1800
pub const min_swing_ticks = 4  // With fewer, a foot would seem to jump.

// No swing comes near this. It's there to show that a tick's number can't overflow.
const max_swing_ms = 100_000_000
const max_tick = (max_extent + 1) * max_swing_ms

pub type Plan {
  pub readonly scene: Scene,
  pub readonly fps: FrameRate,
  pub readonly steps: List<Step>,
  pub readonly gap: Gap?,
}
  claim is_gait(@scene, @steps) and is_within_reach(@scene, @steps) and closes_once(@steps)
  claim every step in @steps { step.style == style_at(@scene.styles, step.to) }
  claim if @steps.last() is some(last) { last.land_tick <= max_tick }
  claim @steps.size <= max_extent + 1
  claim knows_its_marks(@scene, @steps) and counts_holds(@steps) and are_on_time(@steps)

  // There's a gap exactly when the figure doesn't get across.
  claim (@gap is none) == is_across(@scene, last_heel(@scene, @steps))
  claim if @gap is some(gap) {
    heel = last_heel(@scene, @steps)
    gap.spans_from(@scene, heel) and gap.has_true_reason(@scene, heel)
  }

// The feet take turns, and the left goes first. Each leaves from where it last landed, only after
// the other is down, and lands on a safe foothold further on, at least four ticks later.
spec fn is_gait(scene: Scene, steps: [Step]) -> Bool {
  every i in 0..steps.size {
    step = steps[i]
    scene.room.is_safe(step.to, step.to + scene.body.foot)
      and step.from == (if i < 2 { scene.start } else { steps[i - 2].to })
      and step.from < step.to
      and 0 < step.lift_tick
      and step.land_tick - step.lift_tick >= 4
      and if i == 0 {
        step.foot is :left
      } else {
        step.foot != steps[i - 1].foot and steps[i - 1].land_tick < step.lift_tick
      }
  }
}

// Where the front foot is after the first `count` steps.
spec fn front_heel(scene: Scene, steps: [Step], count: Int) -> Int {
  if 0 < count <= steps.size { steps[count - 1].to } else { scene.start }
}

spec fn last_heel(scene: Scene, steps: [Step]) -> Int { front_heel(scene, steps, steps.size) }

// Each step is one that the body can take, or else puts the foot beside the other.
spec fn is_within_reach(scene: Scene, steps: [Step]) -> Bool {
  every i, step in steps {
    step.support == front_heel(scene, steps, i)
      and (step.to == step.support or is_step(scene, step.support, step.to))
  }
}

// The last step puts one foot beside the other, and no earlier step does.
spec fn closes_once(steps: [Step]) -> Bool {
  every i, step in steps { (step.to == step.support) == (i == steps.size - 1) }
}

// A mark belongs to the step that first lands on it, and to no other.
spec fn knows_its_marks(scene: Scene, steps: [Step]) -> Bool {
  every step in steps {
    (if step.mark is some(mark) {
      scene.marks.has(mark) and mark.at == step.to and step.to != step.support
    })
      and every mark in scene.marks {
        if mark.at == step.to and step.to != step.support { step.mark == mark }
      }
  }
}

spec fn counts_holds(steps: [Step]) -> Bool {
  every i, step in steps {
    0 <= step.earlier_holds <= i * max_frames
      and step.earlier_holds
        == if i == 0 { 0 } else { steps[i - 1].earlier_holds + steps[i - 1].hold() }
  }
}

pub fn Plan.new(take scene: Scene, fps: FrameRate) -> Plan {
  claim if succeeds { identical(result.scene, old scene) and result.fps == fps }
  claim if fails {
    any mark in (old scene).marks { mark.frame is not none }
  }

  claim never panics
  claim terminates

  // The figure goes as far as any route can.
  claim every other: [Int] {
    if succeeds and is_route(result.scene, other) {
      other[other.size - 1] <= last_heel(result.scene, result.steps)
    }
  }

  // The animator is never told of a gap in a room that can be crossed.
  claim every other: [Int] {
    if succeeds and is_route(result.scene, other) and result.gap is not none {
      other[other.size - 1] < result.scene.finish()
    }
  }

  heels = find_route(scene)
  steps = retime(schedule(scene, heels, fps), to_ticks(opening_ms, fps))
  gap = find_gap(scene, heels[heels.size - 1])
  Plan { scene, fps, steps, gap }
}

// There's a step onto each foothold after the start, and a last one that brings the feet together.
// Each takes its usual length.
fn schedule(scene: Scene, heels: [Int], fps: FrameRate) -> List<Step> {
  proved require is_route(scene, heels)
  proved require every heel in heels { scene.room.is_safe(heel, heel + scene.body.foot) }
  claim is_gait(scene, result) and is_within_reach(scene, result) and closes_once(result)
  claim every step in result { step.style == style_at(scene.styles, step.to) }
  claim if result.last() is some(last) { last.land_tick <= max_tick }
  claim knows_its_marks(scene, result) and counts_holds(result) and are_usual(result)
  claim last_heel(scene, result) == heels[heels.size - 1]

  var steps = List<Step>(), tick = to_ticks(opening_ms, fps), earlier_holds = 0
  if heels.size == 1 { return steps }

  for i in 0..heels.size {
    invariant every k, step in steps {
      step.support == heels[k] and step.to == heels[min(k + 1, heels.size - 1)]
    }

    // A tick is at least 8 ms, so this bound has room for the pause too.
    invariant 0 <= tick <= (i + 1) * max_swing_ms
    invariant i <= max_extent and if i < heels.size { i <= heels[i] }
    invariant if i > 0 {
      steps[i - 1].land_tick == tick and steps[i - 1].foot == foot_for(i - 1)
    }

    invariant earlier_holds
      == if i == 0 { 0 } else { steps[i - 1].earlier_holds + steps[i - 1].hold() }

    from = heels[max(i - 1, 0)]
    to = heels[min(i + 1, heels.size - 1)]
    style = style_at(scene.styles, to)
    pause = max(to_ticks(style.pause_ms, fps), 1)
    swing = max(to_ticks(swing_ms(scene, style, from, to), fps), min_swing_ticks)
    tick += pause + swing

    // A mark at the last foothold belongs to the first foot to land there.
    mark = if to == heels[i] { none } else { mark_at(scene.marks, to) }
    steps.push(Step {
      foot: foot_for(i),
      style,
      from,
      support: heels[i],
      to,
      lift_tick: tick - swing,
      land_tick: tick,
      usual_ticks: pause + swing,
      mark,
      earlier_holds,
    })

    earlier_holds += steps[i].hold()
  }

  steps
}

fn foot_for(step_index: Int) -> Foot {
  if step_index % 2 == 0 { :left } else { :right }
}

// Passing over a toy takes longer: half as long again for the tallest that the figure can manage.
fn swing_ms(scene: Scene, style: Style, from: Int, to: Int) -> Int {
  proved require 0 <= from <= to <= scene.room.length() - scene.body.foot
  claim 0 <= result <= max_swing_ms

  style.swing_ms + style.swing_ms * scene.hurdle(from, to) / scene.body.leg
}

// Rounds to the nearest tick.
pub fn to_ticks(ms: Int, fps: FrameRate) -> Int { (ms * fps + 500) / 1000 }

// How long the figure stands before its first step.
pub fn Plan.opening_ticks(self) -> Int { to_ticks(opening_ms, @fps) }

// The tick from which both feet stay down.
pub fn Plan.stop_tick(self) -> Int { @steps.last()?.land_tick else @opening_ticks() }

pub fn Plan.tick_count(self) -> Int {
  claim result > 0
  claim never panics

  @stop_tick() + to_ticks(ending_ms, @fps)
}

spec fn Step.has_landed(self, foot: Foot, tick: Int) -> Bool {
  @foot == foot and @land_tick <= tick
}

spec fn Step.is_airborne(self, foot: Foot, tick: Int) -> Bool {
  @foot == foot and @lift_tick < tick < @land_tick
}

// Where this foot's latest footfall was, or the start if it hasn't had one.
spec fn Plan.last_landed(self, foot: Foot, tick: Int) -> Int {
  latest = @steps.find_last_where(step => step.has_landed(foot, tick)) else return @scene.start
  @steps[latest].to
}

// A foot is in the air during its own steps. At any other time, it's where it last landed.
pub fn Plan.placement(self, foot: Foot, tick: Int) -> Placement {
  claim if result is :planted(heel) {
    heel == @last_landed(foot, tick) and @scene.room.is_safe(heel, heel + @scene.body.foot)
  }

  claim if result is :swinging(step) { @steps.has(step) and step.is_airborne(foot, tick) }
  claim every step in @steps {
    if step.is_airborne(foot, tick) { result == :swinging(step) }
  }

  proof steps_never_overlap(@scene, @steps, @steps.size)

  landed = @steps.partition_point(step => step.land_tick <= tick)
  if @steps.get(landed) is some(next) and next.foot == foot {
    return if next.lift_tick < tick { :swinging(next) } else { :planted(next.from) }
  }

  latest = @steps[..landed].last_where(step => step.foot == foot)
  :planted(latest?.to else @scene.start)
}

proof fn steps_never_overlap(scene: Scene, steps: [Step], count: Int) {
  require is_gait(scene, steps) and 0 <= count <= steps.size
  claim every later in 0..count {
    every earlier in 0..later { steps[earlier].land_tick < steps[later].lift_tick }
  }

  if count > 0 { steps_never_overlap(scene, steps, count - 1) }
}

pub proof fn heels_never_go_back(plan: Plan, count: Int) {
  require 0 <= count <= plan.steps.size
  claim every later in 0..count {
    every earlier in 0..later { plan.steps[earlier].to <= plan.steps[later].to }
  }

  if count > 0 { heels_never_go_back(plan, count - 1) }
}

pub proof fn feet_start_together(plan: Plan, foot: Foot) {
  claim plan.placement(foot, 0) is :planted(heel) and heel == plan.scene.start
}

// This is about the animation's last tick, so no step is cut off.
pub proof fn feet_end_together(plan: Plan, foot: Foot) {
  claim plan.placement(foot, plan.tick_count() - 1) is :planted(heel)
    and heel == last_heel(plan.scene, plan.steps)

  steps_never_overlap(plan.scene, plan.steps, plan.steps.size)
}

pub proof fn a_planted_foot_never_slides(plan: Plan, foot: Foot, tick: Size) {
  claim if plan.placement(foot, tick) is :planted(was)
      and plan.placement(foot, tick + 1) is :planted(now) {
    now == was
  }
}

pub proof fn a_foot_lands_on_its_land_tick(plan: Plan, step: Step) {
  require plan.steps.has(step)
  claim plan.placement(step.foot, step.land_tick - 1) == :swinging(step)
  claim plan.placement(step.foot, step.land_tick) == :planted(step.to)

  steps_never_overlap(plan.scene, plan.steps, plan.steps.size)
}

pub proof fn one_foot_is_always_planted(plan: Plan, tick: Int) {
  claim plan.placement(:left, tick) is :planted(_) or plan.placement(:right, tick) is :planted(_)
}

// The figure stops short of a mark, or lands on it at its frame and then holds for its length.
pub proof fn no_mark_is_missed(plan: Plan, mark: Mark) {
  require plan.scene.marks.has(mark)
  claim last_heel(plan.scene, plan.steps) < mark.at or any step in plan.steps {
    step.to == mark.at
      and step.support < mark.at
      and step.hold() == mark.hold
      and if mark.frame is some(frame) { step.listed_frame() == frame }
  }

  stays_before_or_lands(plan, mark, plan.steps.size)
}

proof fn stays_before_or_lands(plan: Plan, mark: Mark, count: Int) {
  require plan.scene.marks.has(mark) and 0 <= count <= plan.steps.size
  claim front_heel(plan.scene, plan.steps, count) < mark.at
    or any step in plan.steps { step.to == mark.at and step.support < mark.at }

  if count > 0 { stays_before_or_lands(plan, mark, count - 1) }
}

pub proof fn no_foot_passes_the_end(plan: Plan, step: Step) {
  require plan.steps.has(step)
  claim if plan.scene.end is some(end) { step.to <= end }
}
