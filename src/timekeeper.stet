// Decides when samples are taken and how much time each stands for, and notes what they miss.
import ./sample { Slot }

// The time between samples is a gap if it's this much more than two intervals.
const max_lateness = 1s

// A sample is slow if it takes longer than this, and than the interval.
const max_sample_time = 100ms

pub type Interval = Duration where it >= 1ms, "has to be at least 1ms"

pub type Timekeeper {
  pub readonly interval: Interval,
  pub readonly started: MonotonicTime,
  pub readonly last_sample: MonotonicTime,
  pub readonly unobserved: Duration = 0s,
  pub readonly in_slow_samples: Duration = 0s,
  is_in_gap: Bool = false,
}
  claim @unobserved >= 0s

pub fn Timekeeper.start(interval: Interval) -> Timekeeper {
  now = Clock.monotonic()
  Timekeeper { interval, started: now, last_sample: now }
}

// The time from the start to the latest sample.
pub fn Timekeeper.covered(self) -> Duration { @last_sample - @started }

// How much longer the watch has to run to be `length` long.
pub fn Timekeeper.left_until(self, length: Duration) -> Duration {
  max(length - (Clock.monotonic() - @started), 0s)
}

// The pause is random, or the samples could fall in step with a periodic job, and always or never
// see its lock.
pub fn Timekeeper.next_pause(self) -> Duration {
  claim @interval / 2 <= result <= @interval / 2 + @interval

  @interval / 2 + Random.below(@interval.micros()) * 1us
}

// A sample stands for the time since the one before. But if the profiler was held up, whoever is
// waiting when it resumes mustn't be charged for the whole gap.
pub fn span_of(elapsed: Duration, interval: Interval) -> Duration {
  claim result <= elapsed
  claim if elapsed.micros() <= 2 * interval.micros() + 1_000_000 {
    result == elapsed
  } else {
    result == interval
  }

  if elapsed > interval * 2 + max_lateness { interval } else { elapsed }
}

// Returns when the gap ends, if there's one before a sample that's taken `now`.
pub fn Timekeeper.gap_before(self, now: MonotonicTime) -> MonotonicTime? {
  elapsed = now - @last_sample
  span = span_of(elapsed, @interval)
  if span < elapsed { now - span } else { none }
}

pub fn Timekeeper.note_gap(edit self, until: MonotonicTime) {
  require until >= @last_sample

  @unobserved += until - @last_sample
  @last_sample = until
  @is_in_gap = true
}

// Note any gap before the sample first.
pub fn Timekeeper.note_sample(edit self, now: MonotonicTime) -> Slot {
  span = now - @last_sample
  slot = Slot { began: @covered().micros(), span: span.micros(), follows_gap: @is_in_gap }
  @last_sample = now
  @is_in_gap = false
  slot
}

// It's seeing a wait that makes a sample or a search slow, so the time that it hides isn't a fair
// draw.
pub fn Timekeeper.note_if_slow(edit self, due: MonotonicTime) {
  late = Clock.monotonic() - due
  if late > max(@interval, max_sample_time) { @in_slow_samples += late }
}
