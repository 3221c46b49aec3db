// Prints the reports, so that trouble with standard output can't end the watch or hold it up.
import io
import queue { Queue }
import tasks

// A write that failed may have left part of a line.
fn write(report: Str, after_failure: Bool) {
  io.write_stdout(if after_failure { "\n{report}" } else { "{report}" })
}

// Runs `watch`, which is given a function that prints a report so far, and returns the last report.
// Fails only if the last can't be written. Another task writes the others, since a pipe may be
// full.
pub fn print_reports(watch: fn(fn(Str)) -> Text) {
  (last, has_failed) = Queue<Text>.new(Size.max_items()).with_handle(
    reports => tasks.all(
      () => {
        report = watch(so_far => { _ = queue.put(reports, "{so_far}\n") })
        queue.close(reports)
        report
      },
      () => {
        var was_lost = false
        while queue.pop(reports) is :ok(report) {
          write(report, after_failure: was_lost) catch e {
            Log.line("lockhogs: a report was lost, but the watch goes on: {e}")
            was_lost = true
            continue
          }

          was_lost = false
        }

        was_lost
      },
    )
  )

  write(last, after_failure: has_failed)
}
