// A value that changes from frame to frame, given by its keyframes.
import ./geometry { mix }

// A key may fall between two frames.
data Key { frame: F64, value: F64 }

pub type Track { keys: List<Key> }

pub fn Track.new(first_value: F64) -> Track {
  Track { keys: [Key { frame: 0.0, value: first_value }] }
}

pub fn Track.add(edit self, frame: F64, value: F64) {
  require frame > @keys[@keys.size - 1].frame

  @keys.push(Key { frame, value })
}

// Keeps the latest value until this frame.
pub fn Track.hold(edit self, frame: F64) { @add(frame, @keys[@keys.size - 1].value) }

// Returns the value on each frame. `timing` shapes the change from one key to the next.
pub fn Track.sample(self, frame_count: Size, timing: fn(F64) -> F64) -> List<F64> {
  List.filled_by(frame_count, frame => {
    passed = @keys.partition_point(key => key.frame <= F64(frame))
    before = @keys[passed - 1]
    after = @keys.get(passed) else return before.value
    share = (F64(frame) - before.frame) / (after.frame - before.frame)
    mix(before.value, after.value, timing(share))
  })
}

test "a track passes through its keys, and keeps the last value" {
  var track = Track(10.0)
  track.hold(1.0)
  track.add(3.0, 20.0)
  expect track.sample(5, share => share) == [10.0, 10.0, 15.0, 20.0, 20.0]
  expect track.sample(5, share => share * share) == [10.0, 10.0, 12.5, 20.0, 20.0]
}

// The values within `radius` frames of this one.
fn window(values: [F64], frame: Int, radius: Int) -> [F64] {
  values[max(frame - radius, 0)..min(frame + radius + 1, values.size)]
}

pub fn smoothed(values: [F64], radius: Int) -> List<F64> {
  List.filled_by(values.size, frame => {
    near = window(values, frame, radius)
    near.sum() / F64(near.size)
  })
}

// A smooth curve that never goes above the limits. Each value that's averaged for a frame is the
// lowest of a window that includes that frame.
pub fn smoothed_below(limits: [F64], radius: Int) -> List<F64> {
  lowest = List.filled_by(limits.size, frame => {
    window(limits, frame, radius).min() else panic("a window holds its own frame")
  })

  smoothed(lowest, radius)
}

expect smoothed([0.0, 0.0, 6.0, 0.0], 1) == [0.0, 2.0, 2.0, 3.0]
expect smoothed_below([9.0, 9.0, 9.0, 0.0, 9.0], 1) == [9.0, 6.0, 3.0, 0.0, 0.0]
