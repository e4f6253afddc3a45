// The ways of moving, and where the figure changes from one to another.
import ./body { Body }
import ./room { Position }

// `stride_percent` is the natural step, as a share of the leg's length. A foot is in the air for
// `swing_ms`, and both feet are down for `pause_ms` before that.
pub table Style | stride_percent: Int | swing_ms: Int | pause_ms: Int {
  stride        | 85                  | 420           | 80
  trudge        | 48                  | 500           | 290
  tiptoe        | 62                  | 670           | 250
}

pub table Style.named(name: Str) -> Style? {
  "stride" or "walk"  => :stride
  "trudge"            => :trudge
  "tiptoe" or "sneak" => :tiptoe
  else                => none
}

pub fn Style.natural_stride(self, body: Body) -> Int { body.leg * @stride_percent / 100 }

pub data StyleChange { from: Position, style: Style }

pub spec fn is_in_order(changes: [StyleChange]) -> Bool {
  every later in 0..changes.size {
    every earlier in 0..later { changes[earlier].from <= changes[later].from }
  }
}

// The latest change at or before x decides. Before the first one, the figure strides.
pub fn style_at(changes: [StyleChange], x: Int) -> Style {
  proved require is_in_order(changes)
  claim result == (changes.last_where(change => change.from <= x)?.style else Style.stride)

  passed = changes.partition_point(change => change.from <= x)
  if passed == 0 { :stride } else { changes[passed - 1].style }
}

test "a style holds from its position until the next change" {
  changes = [StyleChange { from: 100, style: :tiptoe }, StyleChange { from: 200, style: :trudge }]
  expect [99, 100, 199, 200].map(x => style_at(changes, x)) == [:stride, :tiptoe, :tiptoe, :trudge]
}
