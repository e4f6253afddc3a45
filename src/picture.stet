// Puts the SVG file together.
import markup
import ./jester { draw_jester }
import ./plan { Plan }
import ./scenery { draw_scenery }
import ./svg { Film }

pub fn draw(plan: Plan) -> Text {
  room = plan.scene.room
  margin = plan.scene.body.stature() * 3 / 2
  top = room.highest(0, room.length()) + margin
  picture: Html = """
    <svg xmlns="http://www.w3.org/2000/svg" viewBox="0 {-top} {room.length()} {top + margin}" font-family="Georgia, serif" text-anchor="middle">
    <title>Footsteps With Character</title>
    {draw_scenery(plan, margin)}{draw_jester(plan, Film { frame_count: plan.frame_count(), fps: plan.fps })}</svg>

    """
  picture.xml()
}
