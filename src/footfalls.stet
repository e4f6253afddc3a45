// The list of footfalls for the sound editor, as CSV.
import ./plan { Plan }

pub fn footfalls_csv(plan: Plan) -> Text {
  var csv = "frame,seconds,foot,style,x,height\n"
  for step in plan.steps {
    frame = step.listed_frame()
    seconds = (F64(frame) / F64(plan.fps)).to_fixed(3)
    height = plan.scene.room.ground[step.to]
    csv.add("{frame},{seconds},{step.foot.name},{step.style.name},{step.to},{height}\n")
  }

  csv
}
