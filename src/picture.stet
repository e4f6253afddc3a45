// Puts the SVG file together.
import markup
import ./camera { Camera }
import ./geometry { Point }
import ./jester { draw_jester }
import ./plan { Plan }
import ./scenery { draw_scenery }
import ./svg { Film, number }
import ./view { picture_height, picture_width }

pub fn draw(plan: Plan, is_on_twos: Bool = false) -> Text {
  film = Film.of(plan, is_on_twos)
  camera = Camera.following(plan)
  margin = camera.width.ceil().to_int() else panic("the view is a few statures wide")
  world = Html.join([draw_scenery(plan, margin), draw_jester(plan, film)])
  view = film.moved(tick => Point { x: -camera.corners[tick].x, y: -camera.corners[tick].y }, world)
  picture: Html = """
    <svg xmlns="http://www.w3.org/2000/svg" width="{picture_width}" height="{picture_height}" viewBox="0 0 {number(camera.width)} {number(camera.height)}" font-family="Georgia, serif" text-anchor="middle">
    <title>Footsteps With Character</title>
    <g id="camera">{view}</g>
    </svg>

    """
  picture.xml()
}
