// One run of the profiler: decides how much time each sample stands for, and keeps the totals.
import printf
import ./crowds { Crowds }
import ./profile { Profile }
import ./report
import ./sampler { Sampler }

// The time between samples is a gap if it's this much more than two intervals.
const max_lateness = 1s

pub type Interval = Duration where it >= 1ms, "has to be at least 1ms"

pub type Session {
  sampler: Sampler,
  interval: Interval,
  started_at: Moment,
  started: MonotonicTime,
  last_sample: MonotonicTime,
  totals: Profile = Profile.new(),
  stalls: Crowds = Crowds.new(),
  samples: Int = 0,
  unobserved: Duration = 0s,
  last_failure: Text? = none,
}

pub fn Session.start(take sampler: Sampler, interval: Interval) -> Session {
  now = Clock.monotonic()
  Session { sampler, interval, started_at: Clock.now(), started: now, last_sample: now }
}

// The time from the start to the latest sample.
pub fn Session.covered(self) -> Duration { @last_sample - @started }

// How much longer the session has to run to be `length` long.
pub fn Session.time_until(self, length: Duration) -> Duration {
  max(length - (Clock.monotonic() - @started), 0s)
}

// The pause is random, or the samples could fall in step with a periodic job, and always or never
// see its lock.
pub fn Session.next_pause(self) -> Duration {
  @interval / 2 + Random.below(@interval.micros()) * 1us
}

// A sample stands for the time since the one before. But if the profiler was held up, whoever is
// waiting when it resumes mustn't be charged for the whole gap.
fn span_of(elapsed: Duration, interval: Interval) -> Duration {
  claim result <= elapsed

  if elapsed > interval * 2 + max_lateness { interval } else { elapsed }
}

// A sample that fails counts as a gap, so that a passing fault doesn't end a day's profile.
pub fn Session.take_sample(edit self) {
  now = Clock.monotonic()
  elapsed = now - replace(edit @last_sample, now)
  contests = @sampler.take_sample() catch e {
    @last_failure = "{e}"
    @note_gap(elapsed)
    return
  }

  span = span_of(elapsed, @interval)
  if span < elapsed { @note_gap(elapsed - span) }
  @totals.add_sample(contests, span.micros())
  @stalls.add_sample(contests, span.micros())
  @samples += 1
}

fn Session.note_gap(edit self, length: Duration) {
  @unobserved += length
  @stalls.end_stalls()
}

// Everything that may have made the profile miss some delay.
fn Session.warnings(self) -> List<Text> {
  var warnings = List<Text>()
  if @unobserved > 0s {
    warnings.push("{report.seconds(@unobserved.micros())} went unobserved, and isn't counted")
  }

  if @last_failure is some(failure) { warnings.push("a sample failed: {failure}") }
  if @sampler.unreadable_lines > 0 {
    lines = @sampler.unreadable_lines.with_noun("line", "lines")
    warnings.push("{lines} of the lock table couldn't be understood")
  }

  unreadable = @sampler.folders.unreadable.keys()
  if unreadable.first() is some(path) {
    others = if unreadable.size > 1 { " and {unreadable.size - 1} more" } else { "" }
    warnings.push("couldn't look in {path}{others}, so locks there may have been missed")
  }

  warnings
}

pub fn Session.report(self, top: Int) -> Text {
  length = report.seconds(@covered().micros())
  var text =
    "Watched for {length} from {@started_at}, in {@samples.with_noun("sample", "samples")}.\n"
  for warning in @warnings() {
    text.add("Warning: {printf.replace_control_chars(warning)}.\n")
  }

  text + "\n" + report.text(@totals, @stalls, top)
}
