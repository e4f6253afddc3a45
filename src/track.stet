// A value that changes from tick to tick, given by its keys.
import ./geometry { mix }

// A key may fall between two ticks.
data Key { tick: F64, value: F64 }

pub type Track { keys: List<Key> }

pub fn Track.new(first_value: F64) -> Track {
  Track { keys: [Key { tick: 0.0, value: first_value }] }
}

pub fn Track.add(edit self, tick: F64, value: F64) {
  require tick > @keys[@keys.size - 1].tick

  @keys.push(Key { tick, value })
}

// Keeps the latest value until this tick.
pub fn Track.keep_until(edit self, tick: F64) { @add(tick, @keys[@keys.size - 1].value) }

// Returns the value on each tick. `timing` shapes the change from one key to the next.
pub fn Track.sample(self, tick_count: Size, timing: fn(F64) -> F64) -> List<F64> {
  List.filled_by(tick_count, tick => {
    passed = @keys.partition_point(key => key.tick <= F64(tick))
    before = @keys[passed - 1]
    after = @keys.get(passed) else return before.value
    share = (F64(tick) - before.tick) / (after.tick - before.tick)
    mix(before.value, after.value, timing(share))
  })
}

test "a track passes through its keys, and keeps the last value" {
  var track = Track(10.0)
  track.keep_until(1.0)
  track.add(3.0, 20.0)
  expect track.sample(5, share => share) == [10.0, 10.0, 15.0, 20.0, 20.0]
  expect track.sample(5, share => share * share) == [10.0, 10.0, 12.5, 20.0, 20.0]
}

// The values within `radius` ticks of this one.
fn window(values: [F64], tick: Int, radius: Int) -> [F64] {
  values[max(tick - radius, 0)..min(tick + radius + 1, values.size)]
}

pub fn smoothed(values: [F64], radius: Int) -> List<F64> {
  List.filled_by(values.size, tick => {
    near = window(values, tick, radius)
    near.sum() / F64(near.size)
  })
}

// A smooth curve that never goes above the limits. Each value that's averaged for a tick is the
// lowest of a window that includes that tick.
pub fn smoothed_below(limits: [F64], radius: Int) -> List<F64> {
  lowest = List.filled_by(limits.size, tick => {
    window(limits, tick, radius).min() else panic("a window holds its own tick")
  })

  smoothed(lowest, radius)
}

expect smoothed([0.0, 0.0, 6.0, 0.0], 1) == [0.0, 2.0, 2.0, 3.0]
expect smoothed_below([9.0, 9.0, 9.0, 0.0, 9.0], 1) == [9.0, 6.0, 3.0, 0.0, 0.0]
