// Numbers and animations in SVG. A unit is a centimeter, and y points down, so heights are negated.
import markup
import ./geometry { Point }
import ./plan { FrameRate, Plan }

const usual_places = 2  // a tenth of a millimeter

// Rounds, and drops needless zeros.
pub fn number(value: F64, places: Int = usual_places) -> Text {
  require value.is_finite()

  rounded = value.round_to(places)
  if rounded == 0.0 { "0" } else { "{rounded}" }
}

expect [1.0, -0.001, 2.346, -100000.5].map(value => number(value))
  == ["1", "0", "2.35", "-100000.5"]

pub fn coordinates(points: [Point]) -> List<F64> { points.flat_map(point => [point.x, -point.y]) }

pub table Channel | opening: Str {
  translate       | `animateTransform attributeName="transform" type="translate"`
  rotate          | `animateTransform attributeName="transform" type="rotate"`
  scale           | `animateTransform attributeName="transform" type="scale"`
  points          | `animate attributeName="points"`
}

// The frames and the speed of the animation, which all of its parts share, and the decimal places
// that its values are written to. `ticks` has the one that each frame shows.
pub data Film { ticks: List<Int>, fps: FrameRate, places: Int = usual_places }

pub fn Film.of(plan: Plan, is_on_twos: Bool = false) -> Film {
  claim result.fps == plan.fps and result.ticks.size == plan.frame_count()
  claim every frame, shown in result.ticks {
    shown == plan.tick_shown(if is_on_twos { plan.on_twos(frame) } else { frame })
  }

  ticks = List.filled_by(plan.frame_count(), frame => {
    plan.tick_shown(if is_on_twos { plan.on_twos(frame) } else { frame })
  })

  Film { ticks, fps: plan.fps }
}

fn Film.numbers(self, values: [F64]) -> Text {
  values.map(value => number(value, @places)).join(" ")
}

// Each frame appears this long before its time, which is about half a frame at the highest rate.
// If it appeared on the dot, rounding would often leave the frame before showing at that time.
const lead_seconds = 0.004

// Shows each frame in turn, and loops. `values` takes a tick, as do the functions that are passed
// below. Nothing is blended between frames, since a blend could cut the corner of a toy.
fn Film.animation(self, channel: Channel, values: fn(Int) -> List<F64>) -> Html {
  frames = @ticks.map(tick => @numbers(values(tick))).join(";")
  seconds = (F64(@ticks.size) / F64(@fps)).to_fixed(6)

  // Html can't tell that `values` is harmless. All that goes in here is numbers and constants.
  markup.any_html(
    "<{channel.opening} calcMode=\"discrete\" begin=\"-{lead_seconds}s\" dur=\"{seconds}s\" repeatCount=\"indefinite\" values=\"{frames}\"/>"
  )
}

// Each of these also gives the first frame as a plain attribute, for viewers that don't animate.
fn Film.transformed(self, channel: Channel, values: fn(Int) -> List<F64>, content: Html) -> Html {
  """
    <g transform="{channel.name}({@numbers(values(0))})">{@animation(channel, values)}
    {content}</g>
    """
}

pub fn Film.moved(self, to: fn(Int) -> Point, content: Html) -> Html {
  @transformed(:translate, tick => coordinates([to(tick)]), content)
}

pub fn Film.turned(self, degrees: fn(Int) -> F64, content: Html) -> Html {
  @transformed(:rotate, tick => [degrees(tick)], content)
}

pub fn Film.stretched(self, height: fn(Int) -> F64, content: Html) -> Html {
  @transformed(:scale, tick => [1.0, height(tick)], content)
}

pub fn Film.line(
  self,
  id: Literal,
  color: Str,
  width: F64,
  joints: fn(Int) -> List<Point>,
) -> Html {
  animation = @animation(:points, tick => coordinates(joints(tick)))
  """
    <polyline id="{id}" points="{@numbers(coordinates(joints(0)))}" fill="none" stroke="{color}" stroke-width="{number(width)}">{animation}</polyline>

    """
}

test "an animation has one value for each frame" {
  expect Film { ticks: [0, 1, 2], fps: 24 }.moved(tick => Point.at(tick, 5), "").text() == """
    <g transform="translate(0 -5)"><animateTransform attributeName="transform" type="translate" calcMode="discrete" begin="-0.004s" dur="0.125000s" repeatCount="indefinite" values="0 -5;1 -5;2 -5"/>
    </g>
    """
}
