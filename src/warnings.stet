// Owns up to everything that may have made the profile miss some delay, or its cause.
import printf
import system
import ./report
import ./sample { Contest }
import ./timekeeper { Timekeeper }

const root_warning =
  "some holders couldn't be confirmed without permission; run as root to name them"

pub type Warnings { last_failure: Text? = none, needed_root: Bool = false }

pub fn Warnings.new() -> Warnings { Warnings {} }

pub fn Warnings.note_failed_sample(edit self, take reason: Text) { @last_failure = reason }

pub fn Warnings.note_need_for_root(edit self, contests: [Contest]) {
  if not @needed_root and contests.any(contest => contest.held.any(held => held.needs_root)) {
    @needed_root = true
    Log.line("Warning: {system.unquoted_line(root_warning)}.")
  }
}

// Returns a line for each warning.
pub fn Warnings.text(
  self,
  time: Timekeeper,
  unreadable_lines: Int,
  unreadable_paths: [Text],
) -> Text {
  var warnings = List<Text>()
  if time.unobserved > 0s {
    warnings.push("{report.seconds(time.unobserved.micros())} went unobserved, and isn't counted")
  }

  if time.in_slow_samples > 0s {
    took = report.seconds(time.in_slow_samples.micros())
    warnings.push("slow samples took {took}, so waits that ended meanwhile are undercounted")
  }

  if @last_failure is some(failure) { warnings.push("a sample failed: {failure}") }
  if unreadable_lines > 0 {
    lines = unreadable_lines.with_noun("line", "lines")
    warnings.push("{lines} of the lock table couldn't be understood")
  }

  if unreadable_paths.first() is some(path) {
    others = if unreadable_paths.size > 1 { " and {unreadable_paths.size - 1} more" } else { "" }
    warnings.push("couldn't look in {path}{others}, so locks there may have been missed")
  }

  if @needed_root { warnings.push(root_warning) }

  warnings.map(warning => "Warning: {printf.replace_control_chars(warning)}.\n").join("")
}
