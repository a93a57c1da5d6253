// The gamer's own settings: how the sensors are read, and which gesture works which button.
import json { Json }
import ./gestures { Direction, Gesture, Threshold, Tuning, Tunings }
import ./mapping { Binding }
import ./signals { Time }

pub type Interval = Int where 1 <= it <= 65_535  // in milliseconds

pub data Sensor is Json { threshold: Threshold, long_ms: Interval, gap_ms: Interval }

pub type Bindings = List<Binding>
  where are_distinct(it.map(binding => binding.button)), "can't name a button twice",
    are_distinct(it.map(binding => binding.gesture)), "can't bind a gesture to two buttons",
    it.all(binding => binding.until != binding.gesture), "can't latch a gesture until itself"

pub fn are_distinct<T: Key + Copy + Owned>(items: [T]) -> Bool { Set.of(items).size == items.size }

pub data Profile is Json {
  sample_ms: Interval = 10,
  smoothing_ms: Interval = 40,
  breath: Sensor = Sensor { threshold: 40, long_ms: 400, gap_ms: 200 },
  head: Sensor = Sensor { threshold: 30, long_ms: 150, gap_ms: 200 },
  bindings: Bindings,
}

// How many samples it takes to cover an interval.
pub fn Profile.samples_in(self, interval: Interval) -> Interval { interval.ceil_div(@sample_ms) }

pub fn Profile.tunings(self) -> Tunings {
  var tunings: Tunings = [@tuning(:puff); 6]
  for i, direction in Direction.all { tunings[i] = @tuning(direction) }
  tunings
}

// A short gesture only waits for a second one if the double means something.
fn Profile.tuning(self, direction: Direction) -> Tuning {
  sensor = if direction is :puff | :sip { @breath } else { @head }
  double = Gesture { shape: :double, direction }
  has_double = @bindings.any(binding => binding.gesture == double or binding.until == double)
  Tuning {
    threshold: sensor.threshold,
    long: u16(@samples_in(sensor.long_ms)),
    gap: if has_double { u16(@samples_in(sensor.gap_ms)) } else { 0 },
  }
}

// For each binding, its `hold_ms`, or 0 if it has none.
pub fn Profile.holds_ms(self) -> List<u16> { @bindings.map(binding => u16(binding.hold_ms else 0)) }

// The sample by which any gesture that the trace started has finished.
pub fn Profile.last_sample(self, last_change: Time) -> Time {
  longest = [@breath, @head].map(sensor => max(sensor.long_ms, sensor.gap_ms)).max()
    else panic("there are two sensors")
  samples = last_change.ceil_div(@sample_ms) + @samples_in(@smoothing_ms) + @samples_in(longest)
  (samples + 1) * @sample_ms
}
