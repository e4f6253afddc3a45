// Dresses the poses as a jester. Each rigid part is drawn once, for a body of the default
// proportions, and is then scaled to the real one and moved from tick to tick.
import markup
import ./body { Body }
import ./feet { ankle_height }
import ./geometry { Bounds, Point }
import ./plan { Foot, Plan, to_ticks }
import ./pose { Pose, animate }
import ./svg { Film, number }

const torso_art: Html = """
  <path d="M-7-51C-15-42-12-24-10-13L-15 9l7-7 3 11 5-10V-52z" fill="#1b8f9b"/>
  <path d="M7-51C16-42 15-24 11-13L16 9l-7-7-3 11-6-10V-52z" fill="#dd3b4a"/>
  <path d="M-11-15h23v5h-23z" fill="#43303a"/><path d="M7-16h6v7H7z" fill="#f7c531"/>
  """

const collar_art: Html = """
  <path d="M-8-54l-10 13 11-3 1 10 7-9 7 9 1-10 10 3L8-54z" fill="#f7c531"/>
  """

const face_art: Html = """
  <circle cx="2" cy="-14" r="15" fill="#f6c9a2"/>
  <path d="M14-18q13 2 12 6t-11 2z" fill="#eea582"/>
  <circle cx="2" cy="-10" r="3.4" fill="#f2a08f"/><circle cx="-7" cy="-14" r="3" fill="#eeb38a"/>
  <ellipse cx="9.5" cy="-18" rx="3.2" ry="4" fill="#fff"/><circle cx="10.8" cy="-17.6" r="1.8" fill="#33242c"/>
  """

const mouth_art: Html =
  `<path d="M-4.5-2Q0 0 4.5-1.5Q1 6-4.5-2z" fill="#8e2230" stroke="#8e2230" stroke-width=".8"/>`

const cap_art: Html = `<path d="M-14-15Q-3-26 15-24l-2-6Q-4-33-15-22z" fill="#f7c531"/>`

// A point of the hat is drawn about its root, so that it can flop.
const back_point_art: Html = """
  <path d="M9-4C2-20-20-20-27 2C-19-7-11-4-7 6z" fill="#1b8f9b"/><circle cx="-27" cy="4" r="3.4" fill="#f0b014"/>
  """

const top_point_art: Html = """
  <path d="M8 2C10-16 0-28-14-26C-7-21-6-11-9 2z" fill="#8a55b3"/><circle cx="-16" cy="-26" r="3.4" fill="#f0b014"/>
  """

const front_point_art: Html = """
  <path d="M-8 0C-4-20 16-24 25-7C17-12 10-8 7 2z" fill="#dd3b4a"/><circle cx="26" cy="-5" r="3.4" fill="#f0b014"/>
  """

// Both halves of a shoe are drawn about the ball of the foot, where it bends.
const heel_art: Html =
  `<path d="M0 0H-14Q-16.5-.5-15-4L-15-13l4 2.5 4.5-3Q-6-6 0-4.5Q2.5-2.5 0 0z"/>`

const toe_art: Html = """
  <path d="M-1 0Q10 1 7.8-8.5Q5-3.5-1-4.8z"/><circle cx="6.3" cy="-9" r="1.9" fill="#f0b014"/>
  """

// Each part's art lies within the smallest convex shape around its discs. Here y points up.
data Disc { x: F64, y: F64, radius: F64 = 0.0 }

const torso_discs = [Disc { x: 0.0, y: -2.0, radius: 20.0 }, Disc { x: 0.0, y: 41.0, radius: 19.0 }]

// Each point of the hat is rooted at its disc's center, and stays inside it whichever way it flops.
// Together, the three take in the face too.
const back_point_disc = Disc { x: -7.0, y: 24.0, radius: 31.0 }
const top_point_disc = Disc { x: -1.0, y: 27.0, radius: 34.0 }
const front_point_disc = Disc { x: 6.0, y: 27.0, radius: 30.0 }
const head_discs = [back_point_disc, top_point_disc, front_point_disc]

const heel_discs = corners(-16.0, 2.0, 14.0)
const toe_discs = corners(-1.0, 9.0, 11.0)

fn corners(left: F64, right: F64, top: F64) -> [Disc; 4] {
  [
    Disc { x: left, y: 0.0 },
    Disc { x: left, y: top },
    Disc { x: right, y: top },
    Disc { x: right, y: 0.0 },
  ]
}

// How much a part's art is stretched, to fit the real body.
data Scale { across: F64, up: F64 }

fn Scale.even(size: Int, usual: Int) -> Scale {
  Scale { across: F64(size) / F64(usual), up: F64(size) / F64(usual) }
}

fn torso_scale(body: Body) -> Scale { Scale.even(body.torso, Body {}.torso) }

fn head_scale(body: Body) -> Scale { Scale.even(body.head, Body {}.head) }

fn shoe_scale(body: Body) -> Scale {
  Scale {
    across: F64(body.foot) / F64(Body {}.foot),
    up: ankle_height(body) / ankle_height(Body {}),
  }
}

fn sleeve_width(body: Body) -> F64 { F64(body.arm + body.torso) * 0.062 }

fn glove_radius(body: Body) -> F64 { sleeve_width(body) * 0.72 }

// All that's drawn of the jester in this pose is inside these bounds.
pub fn jester_bounds(body: Body, pose: Pose) -> Bounds {
  var bounds = Bounds.at(pose.hip)
  include_part(edit bounds, pose.hip, pose.lean, torso_scale(body), torso_discs)
  include_part(edit bounds, pose.neck, pose.nod, head_scale(body), head_discs)
  for limb in [pose.left_leg, pose.right_leg] {
    for joint in [pose.hip, limb.knee, limb.ankle] {
      bounds.include(joint, ankle_height(body) / 2.0)
    }

    shoe = limb.shoe
    include_part(edit bounds, shoe.ball, shoe.pitch, shoe_scale(body), heel_discs)
    include_part(edit bounds, shoe.ball, min(shoe.pitch, 0.0), shoe_scale(body), toe_discs)
  }

  for limb in [pose.left_arm, pose.right_arm] {
    for joint in [pose.shoulder, limb.elbow, limb.hand] {
      bounds.include(joint, glove_radius(body))
    }
  }

  bounds
}

fn include_part(edit bounds: Bounds, pivot: Point, degrees: F64, scale: Scale, discs: [Disc]) {
  for disc in discs {
    center = pivot.moved_turned(disc.x * scale.across, disc.y * scale.up, degrees)
    bounds.include(center, disc.radius * max(scale.across, scale.up))
  }
}

// The jester faces right, so its left side is the far one, and is in shade.
data Motley { hose: Text, sleeve: Text, shoe: Text, glove: Text }

table motley(side: Foot) -> Motley {
  :left  => Motley { hose: "#14707a", sleeve: "#a52836", shoe: "#0d4f57", glove: "#e2ab80" }
  :right => Motley { hose: "#c22f3e", sleeve: "#2bb0bd", shoe: "#8e2230", glove: "#f6c9a2" }
}

pub fn draw_jester(plan: Plan, film: Film) -> Html {
  poses = animate(plan)
  body = plan.scene.body
  parts = Html.join([
    arm(film, body, poses, :left),
    leg(film, body, poses, :left),
    leg(film, body, poses, :right),
    on_torso(film, body, poses, torso_art),
    arm(film, body, poses, :right),
    on_torso(film, body, poses, collar_art),
    head(film, body, poses),
  ])
  "<g id=\"jester\" stroke-linecap=\"round\" stroke-linejoin=\"round\">{parts}</g>\n"
}

fn scaled(scale: Scale, art: Html) -> Html {
  "<g transform=\"scale({scale.across.to_fixed(4)} {scale.up.to_fixed(4)})\">{art}</g>"
}

fn leg(film: Film, body: Body, poses: [Pose], side: Foot) -> Html {
  legs = poses.map(pose => if side is :left { pose.left_leg } else { pose.right_leg })
  colors = motley(side)
  hose = film.line(
    if side is :left { "left-leg" } else { "right-leg" },
    colors.hose,
    ankle_height(body),
    tick => [poses[tick].hip, legs[tick].knee, legs[tick].ankle],
  )

  // A scuffing foot can be just 0.01 mm up on the tick before it lands. With the usual rounding,
  // it would touch down early, and slide.
  fine = Film { ..film, places: 4 }
  heel = fine.turned(tick => legs[tick].shoe.pitch, scaled(shoe_scale(body), heel_art))
  toe = fine.turned(tick => min(legs[tick].shoe.pitch, 0.0), scaled(shoe_scale(body), toe_art))
  shoe = fine.moved(tick => legs[tick].shoe.ball, Html.join([heel, toe]))
  "{hose}<g id=\"{side.name}-shoe\" fill=\"{colors.shoe}\">{shoe}</g>\n"
}

fn arm(film: Film, body: Body, poses: [Pose], side: Foot) -> Html {
  arms = poses.map(pose => if side is :left { pose.left_arm } else { pose.right_arm })
  colors = motley(side)
  sleeve = film.line(
    if side is :left { "left-arm" } else { "right-arm" },
    colors.sleeve,
    sleeve_width(body),
    tick => [poses[tick].shoulder, arms[tick].elbow, arms[tick].hand],
  )

  glove: Html = "<circle r=\"{number(glove_radius(body))}\" fill=\"{colors.glove}\"/>"
  Html.join([sleeve, film.moved(tick => arms[tick].hand, glove)])
}

fn on_torso(film: Film, body: Body, poses: [Pose], art: Html) -> Html {
  film.moved(
    tick => poses[tick].hip,
    film.turned(tick => poses[tick].lean, scaled(torso_scale(body), art)),
  )
}

fn head(film: Film, body: Body, poses: [Pose]) -> Html {
  mouth = film.stretched(tick => poses[tick].smile, mouth_art)
  back = film.turned(tick => -flop(film, body, poses, tick), back_point_art)
  top = film.turned(tick => -flop(film, body, poses, tick) * 0.7, top_point_art)
  front = film.turned(tick => flop(film, body, poses, tick), front_point_art)
  art: Html = """
    {face_art}<g transform="translate(8.5 -6.5)">{mouth}</g>
    {rooted(top_point_disc, top)}{rooted(back_point_disc, back)}
    {rooted(front_point_disc, front)}{cap_art}
    """

  film.moved(
    tick => poses[tick].neck,
    film.turned(tick => poses[tick].nod, scaled(head_scale(body), art)),
  )
}

fn rooted(disc: Disc, point: Html) -> Html {
  "<g transform=\"translate({number(disc.x)} {number(-disc.y)})\">{point}</g>"
}

// The hat's points trail behind the head: they droop just after it rises, and lift as it falls.
// Returns the droop in degrees.
fn flop(film: Film, body: Body, poses: [Pose], tick: Int) -> F64 {
  lately = poses[max(tick - to_ticks(40, film.fps), 0)].neck.y
  earlier = poses[max(tick - to_ticks(170, film.fps), 0)].neck.y
  20.0 * ((lately - earlier) / F64(body.leg) * 10.0).tanh()
}
