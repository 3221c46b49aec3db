// One run of the profiler: takes each sample, and counts it once its files have been found.
import zone { Zone }
import ./backlog { Backlog }
import ./crowds { Crowds }
import ./folders { Folders }
import ./parents { Parents }
import ./profile { Profile }
import ./report { Layout }
import ./sample { Contest, Slot }
import ./sampler { RawSample, Sampler }
import ./stalls { Top }
import ./tallies { Tallies }
import ./timekeeper { Interval, Timekeeper, span_of }
import ./wall_clock { WallClock }
import ./warnings { Warnings }

pub type PeriodLength = Duration
  where it > 0s and it.micros() % 1s.micros() == 0 and 1h.micros() % it.micros() == 0,
    "has to be whole seconds that divide an hour"

pub data Settings {
  interval: Interval,
  period: PeriodLength,
  top: Top,
  zone: Zone,
  shows_parents: Bool,
}

// A sample that has been taken, but not yet counted.
type Pending { raw: RawSample, slot: Slot }

pub type Session {
  pub readonly time: Timekeeper,
  sampler: Sampler,
  pending: Backlog<Pending>,
  tallies: Tallies,
  layout: Layout,
  warnings: Warnings = Warnings.new(),
}
  // Each moment of the watch is counted, waiting to be counted, or owned up to as unobserved.
  claim @tallies.totals.observed
      + @pending.samples.into_list().sum(sample => sample.slot.span)
      + @time.unobserved.micros()
    == (@time.last_sample - @time.started).micros()

pub fn Session.start(take sampler: Sampler, take watched: Folders, settings: Settings) -> Session {
  pending = Backlog<Pending>.new(watched)
  time = Timekeeper.start(settings.interval)
  clock = WallClock { started_at: Clock.now(), zone: settings.zone }
  period = settings.period.micros()
  Session {
    time,
    sampler,
    pending,
    layout: Layout { clock, top: settings.top, shows_parents: settings.shows_parents },
    tallies: Tallies.new(period, clock.start_past(period), settings.top),
  }
}

// How much of the watch a report would cover.
fn Session.counted(self) -> Duration { @tallies.totals.observed * 1us + @time.unobserved }

// The time from the start to the first sample that has yet to be counted.
pub fn Session.counted_until(self) -> Duration {
  if @pending.samples.first() is some(sample) { sample.slot.began * 1us } else { @time.covered() }
}

// A sample that fails counts as a gap, so that a passing fault doesn't end a day's profile.
pub fn Session.take_sample(edit self) {
  claim any Clock.monotonic() returned now { @time.last_sample == now }
  claim @time.started == old @time.started and @time.interval == old @time.interval

  // A sample that succeeds is queued once, as it was found, and one that fails adds nothing.
  claim Sampler.take_sample.calls.size == 1 and identical(@tallies.totals, old @tallies.totals)
  claim Backlog.add.calls.size == if Sampler.take_sample returned _ { 1 } else { 0 }
  claim before Backlog<Pending>.add(_, sample, requests, _) {
    last Sampler.take_sample returned found
      and identical(found, sample.raw)
      and identical(found.requests[..], requests)
      and any Clock.monotonic() returned now {
        sample.slot.span == span_of(now - old @time.last_sample, old @time.interval).micros()
      }
  }

  now = Clock.monotonic()
  raw = @sampler.take_sample(with_parents: @layout.shows_parents) catch e {
    @warnings.note_failed_sample("{e}")
    @note_gap(until: now)
    return
  }

  if @time.gap_before(now) is some(end) { @note_gap(until: end) }
  slot = @time.note_sample(now)
  requests = copy raw.requests
  @pending.add(Pending { raw, slot }, requests, sampled: now)
  @time.note_if_slow(due: now)
}

// Searches the folders until `deadline` at the latest, and counts each sample once its paths are
// known. Call it in the pause between samples, so that a search doesn't change when they're taken.
pub fn Session.catch_up(edit self, deadline: MonotonicTime?) {
  claim @time.last_sample == old @time.last_sample and @time.unobserved == old @time.unobserved
  claim if deadline is none { @pending.samples.size == 0 }

  while @count_next(deadline) {}
  if deadline is some(due) { @time.note_if_slow(due) }
}

// Call this when a report is wanted, so that it needn't wait for a search that has been put off.
pub fn Session.hurry(edit self) { @pending.hurry() }

// Returns false if no sample was ready in time.
fn Session.count_next(edit self, deadline: MonotonicTime?) -> Bool {
  claim @time.last_sample == old @time.last_sample and @time.unobserved == old @time.unobserved
  claim if deadline is none and not result { @pending.samples.size == 0 }

  // A sample is added once, with its own span and the paths that were found for it.
  claim Profile.add_sample.calls.size == (old @pending.samples).size - @pending.samples.size
  claim before Profile.add_sample(_, contests, span) {
    span == (old @pending.samples)[0].slot.span
      and any RawSample.located(raw, paths) returned found {
        identical(raw, (old @pending.samples)[0].raw)
          and identical(found, contests)
          and any Backlog<Pending>.next(_, _) returned answer {
            answer is some((_, given)) and identical(given, paths)
          }
      }
  }

  // The search for crowds is given all of each sample that's counted.
  claim after Profile.add_sample(_, contests, span) returned _ {
    any Crowds.add_sample(_, given, length) returned _ {
      identical(given, contests) and length == span
    }
  }

  // The parents are those that were read with the sample, however late it's counted.
  claim before Parents.add_sample(_, contests, seen) {
    identical(seen, (old @pending.samples)[0].raw.parents)
      and any Profile.add_sample(_, charged, _) returned _ { identical(charged, contests) }
  }

  (sample, paths) = @pending.next(deadline) else return false
  contests = sample.raw.located(paths)
  @tallies.add_sample(contests, sample.slot)
  if @layout.shows_parents { @tallies.add_parents(contests, sample.raw.parents) }
  @warnings.note_need_for_root(contests)
  true
}

fn Session.note_gap(edit self, until: MonotonicTime) {
  require until >= @time.last_sample

  @tallies.add_gap(began: @time.covered().micros(), span: (until - @time.last_sample).micros())
  @time.note_gap(until)
}

pub fn Session.report(self) -> Text {
  length = report.seconds(@counted().micros())
  samples = @tallies.samples.with_noun("sample", "samples")
  "Watched for {length} from {@layout.clock.started_at}, in {samples}.\n"
    + @warnings.text(@time, @sampler.unreadable_lines, @pending.unreadable_paths())
    + "\n"
    + report.text(@tallies, @layout, now: @counted_until().micros())
}
