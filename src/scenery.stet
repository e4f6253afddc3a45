// Draws what stands still: the room, its clutter, and the signs that show the plan.
import markup
import ./caption { draw_gap }
import ./flags { draw_flags }
import ./lettering { trim_at }
import ./plan { Plan, Step }
import ./room { Room, Spot }
import ./scene { Scene }
import ./style { StyleChange }
import ./svg { number }

// The wall and the floor go on for `margin` beyond the room, to fill the picture.
pub fn draw_scenery(plan: Plan, margin: Int) -> Html {
  scene = plan.scene
  var parts: List<Html> = [backdrop(scene, margin)]
  for change in scene.styles { parts.push(style_sign(scene, change)) }
  parts.push(draw_spots(scene))
  parts.push(spot_names(scene))
  for step in plan.steps { parts.push(footprint(scene, step)) }

  parts.push(draw_flags(scene))
  if plan.gap is some(gap) { parts.push(draw_gap(scene, gap)) }

  Html.join(parts)
}

fn backdrop(scene: Scene, margin: Int) -> Html {
  room = scene.room
  lowest = room.ground.min() else panic("a floor is never empty")
  top = -room.highest(0, room.length()) - margin
  bottom = margin - lowest
  right = room.length() + margin
  surface = "M{-margin} {-room.ground[0]}{outline(room, 0, room.length())}H{right}"
  scale = scene.body.trim_scale().to_fixed(4)
  """
    <pattern id="wallpaper" width="56" height="72" patternUnits="userSpaceOnUse" patternTransform="scale({scale})">
    <path d="M0 0h56v72H0z" fill="#faf1de"/><path d="M14 10l5 8-5 8-5-8zM42 46l5 8-5 8-5-8z" fill="#f2e4c6"/>
    </pattern>
    <pattern id="hazard" width="7" height="7" patternUnits="userSpaceOnUse" patternTransform="scale({scale}) rotate(45)">
    <path d="M0 0h7v7H0z" fill="#ffd9a0"/><path d="M0 0h3.5v7H0z" fill="#8a3b1c"/>
    </pattern>
    <path d="M{-margin} {top}H{right}V{bottom}H{-margin}z" fill="url(#wallpaper)"/>
    <path d="{surface}V{bottom}H{-margin}z" fill="#e0b883"/>
    <path id="floor" d="{surface}" fill="none" stroke="#8d6238" stroke-width="{scale}"/>

    """
}

// Path commands that follow the floor from one position to another.
fn outline(room: Room, from: Int, to: Int) -> Text {
  var commands = ""
  for x in from + 1..to {
    if room.ground[x] != room.ground[x - 1] { commands.add("H{x}V{-room.ground[x]}") }
  }

  "{commands}H{to}"
}

fn style_sign(scene: Scene, change: StyleChange) -> Html {
  """
    <g transform="{trim_at(scene, F64(change.from), scene.room.ground[change.from])}" fill="#a58a5f">
    <path d="M0 0V-222" stroke="#d5c09a" stroke-dasharray="3 4"/>
    <text x="4" y="-212" font-size="12" font-style="italic" text-anchor="start">{change.style.name} →</text>
    </g>

    """
}

// What's drawn later is in front. Boards go first, since one that climbs a stair could cover a
// small toy. The toys then go from the largest down, and in the scene's order at a tie.
fn draw_spots(scene: Scene) -> Html {
  spots = scene.room.spots
  var parts = List<Html>(), toys = List<Int>()
  for index, spot in spots {
    if spot.height == 0 { parts.push(board(scene, spot)) } else { toys.push(index) }
  }

  for index in toys.sorted_by(index => -area(spots[index])) {
    parts.push(toy(spots[index], spots[index].base(scene.room.ground), index))
  }

  Html.join(parts)
}

fn area(spot: Spot) -> Int { (spot.to - spot.from) * spot.height }

// Names take turns on two lines, in order along the floor, so that neighbors don't run together.
fn spot_names(scene: Scene) -> Html {
  named = scene.room.spots.filter(spot => not spot.name.is_empty())
  var parts = List<Html>()
  for turn, spot in named.sorted_by(spot => (spot.from + spot.to, spot.name[..])) {
    middle = F64(spot.from + spot.to) / 2.0
    below = scene.room.ground[(spot.from + spot.to) / 2]
    parts.push("""
      <text transform="{trim_at(scene, middle, below)}" y="{36 + turn % 2 * 12}" font-size="10" fill="#6b3f1d">{spot.name}</text>

      """)
  }

  Html.join(parts)
}

// A striped band, set into the floor.
fn board(scene: Scene, spot: Spot) -> Html {
  depth = 6.0 * scene.body.trim_scale()
  path = "M{spot.from} {-scene.room.ground[spot.from]}{outline(scene.room, spot.from, spot.to)}"
  """
    <path class="board" d="{path}" transform="translate(0 {number(depth / 2.0)})" fill="none" stroke="url(#hazard)" stroke-width="{number(depth)}"/>

    """
}

const toy_colors: List<Text> = ["#3d78c2", "#d9642b", "#4c9141", "#8a55b3"]

// A squat toy is a drum, and any other is a block. It fills its spot exactly, so what's drawn is
// what's stepped over.
fn toy(spot: Spot, base: Int, index: Int) -> Html {
  width = spot.to - spot.from
  drum: Html = `<path d="M0 0h10v1.6H0zM0 8.4h10V10H0zM0 1.6l1.67 5 1.66-5L5 6.6l1.67-5 1.66 5 1.67-5v1.8l-1.67 5-1.66-5L5 8.4l-1.67-5-1.66 5L0 3.4z"/>`
  block: Html = `<path fill-rule="evenodd" d="M.8.8h8.4v8.4H.8zM1.4 1.4v7.2h7.2V1.4zM5 2.2l.8 2H8L6.3 5.6l.6 2.1L5 6.5 3.1 7.7l.6-2.1L2 4.2h2.2z"/>`
  """
    <rect class="toy" x="{spot.from}" y="{-base - spot.height}" width="{width}" height="{spot.height}" fill="{toy_colors[index % toy_colors.size]}"/>
    <g transform="translate({spot.from} {-base - spot.height}) scale({number(F64(width) / 10.0)} {number(F64(spot.height) / 10.0)})" fill="#ffd95e">{if width * 4 >= spot.height * 5 { drum } else { block }}</g>

    """
}

// Shows where a foot lands, and on which frame. A foot beside the other is shown beneath it.
fn footprint(scene: Scene, step: Step) -> Html {
  (letter, color) = match step.foot {
    :left => ("L", "#14707a")
    :right => ("R", "#c22f3e")
  }

  foot = F64(scene.body.foot)
  length = foot / scene.body.trim_scale()
  at = trim_at(scene, F64(step.to) + foot / 2.0, scene.room.ground[step.to])
  y = if step.to == step.support { 16 } else { 2 }
  """
    <g class="footprint" transform="{at}" fill="{color}"><rect x="{number(-length / 2.0)}" y="{y}" width="{number(length)}" height="2.5" rx="1.2"/><text y="{y + 11}" font-size="7.5">{letter} {step.listed_frame()}</text></g>

    """
}
