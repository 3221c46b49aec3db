// Tells the local time from how long the watch has run, so that setting the clock changes nothing.
import zone { Zone }
import ./micros { Micros }

pub data WallClock { started_at: Moment, zone: Zone }

// The time since the last multiple of `step` on the local clock, when the watch started.
pub fn WallClock.start_past(self, step: Micros) -> Micros {
  require step > 0
  claim result < step

  offset = @zone.offset_at(@started_at).seconds * 1s
  (@started_at + offset).micros().floor_mod(step)
}

// `elapsed` is in microseconds, and is negative for a time before the start.
pub fn WallClock.text_at(self, elapsed: Int) -> Text {
  @zone.format("%Y-%m-%d %H:%M:%S %z", @started_at + elapsed * 1us)
}
