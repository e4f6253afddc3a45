// The stretches of a style that the figure passes without a footfall, so that it's never seen in
// that style there.
import ./plan { Plan, heels_never_go_back }
import ./style { Style }

// It runs from one change of style to just short of the next.
data Stretch { style: Style, from: Int, to: Int }

spec fn Stretch.is_skipped(self, plan: Plan) -> Bool {
  plan.scene.start < @to
    and (plan.steps.last() is some(last) and @to <= last.to)
    and every step in plan.steps { step.to < @from or @to <= step.to }
}

// It's the stretch of one of the scene's styles. The last has no end, and so no stretch.
spec fn Stretch.is_among(self, plan: Plan, count: Int) -> Bool {
  styles = plan.scene.styles
  any i in 1..min(count, styles.size) {
    @style == styles[i - 1].style and @from == styles[i - 1].from and @to == styles[i].from
  }
}

fn find_skipped(plan: Plan) -> List<Stretch> {
  claim every stretch: Stretch {
    result.has(stretch)
      == (stretch.is_among(plan, plan.scene.styles.size) and stretch.is_skipped(plan))
  }

  claim every i in 1..result.size { result[i - 1].to <= result[i].from }

  proof heels_never_go_back(plan, plan.steps.size)

  styles = plan.scene.styles
  var skipped = List<Stretch>()
  for i in 1..styles.size {
    invariant every stretch: Stretch {
      skipped.has(stretch) == (stretch.is_among(plan, i) and stretch.is_skipped(plan))
    }

    invariant if skipped.last() is some(last) { last.to <= styles[i - 1].from }

    stretch = Stretch { style: styles[i - 1].style, from: styles[i - 1].from, to: styles[i].from }
    before = plan.steps.partition_point(step => step.to < stretch.from)
    if plan.steps.get(before) is some(next) and plan.scene.start < stretch.to <= next.to {
      skipped.push(stretch)
    }
  }

  skipped
}

// Returns a line for each, in order along the floor.
pub fn skipped_style_lines(plan: Plan) -> List<Text> {
  find_skipped(plan).map(stretch => {
    "no heel lands in the {stretch.style.name} from {stretch.from} to {stretch.to}"
  })
}
