// Words a profile for people to read.
import unicode { Align }
import ./bills { Bill }
import ./blame { Cause, Region }
import ./crowds { Crowds }
import ./locks
import ./micros { Micros }
import ./parents { Parents }
import ./periods { Periods }
import ./profile { Profile }
import ./sample { Owner, Process }
import ./stalls { Ranking, Top }
import ./tallies { Tallies }
import ./wall_clock { WallClock }

const every_row = Int.max_value()

pub data Layout { clock: WallClock, top: Top, shows_parents: Bool }

// To the nearest millisecond.
pub fn seconds(micros: Int) -> Text {
  millis = (micros + 500) / 1000
  "{millis / 1000}.{(millis % 1000).zero_pad(3)}s"
}

fn percent(part: Int, whole: Int) -> Text { "{(100.0 * F64(part) / F64(whole)).to_fixed(1)}%" }

fn bytes_text(region: Region) -> Text {
  if region.is_flock { return "flock" }
  range = region.range
  if range.last == locks.end_of_file { "{range.first}-end" } else { "{range.first}-{range.last}" }
}

// A pid and a name.
fn owner_cells(owner: Owner) -> List<Text> {
  match owner {
    :watched(process) => ["{process.pid}", process.name]
    :unwatched => ["-", "(not watched)"]
    :unidentified => ["-", "(unidentified)"]
  }
}

fn parent_cells(parent: Process?) -> List<Text> {
  if parent is some(process) { owner_cells(:watched(process)) } else { ["-", "-"] }
}

// A name and its delay.
fn worst_holder_cells(bill: Bill) -> List<Text> {
  if bill.worst_holder() is some((name, delay)) { [name, seconds(delay)] } else { ["-", "-"] }
}

fn charged_holder(cause: Cause) -> Process? {
  if cause is :holder(process, _) { process } else { none }
}

fn charged_region(cause: Cause) -> Region? {
  match cause {
    :holder(_, region) | :unidentified_holder(region) => region
    :unwatched_holder | :no_conflict => none
  }
}

table Outcome         | label: Str {
  charged             | "charged to holders"
  unidentified_holder | "unexplained: the lock has no identifiable owner"
  unwatched_holder    | "unexplained: the holder isn't one of the given processes"
  no_conflict         | "unexplained: no conflicting lock was seen"
}

table outcome_of(cause: Cause) -> Outcome {
  :holder(_, _)           => :charged
  :unidentified_holder(_) => :unidentified_holder
  :unwatched_holder       => :unwatched_holder
  :no_conflict            => :no_conflict
}

// The rows that didn't make the top. They share one row, which begins with these cells.
data Rest { count: Int, cells: List<Text> }

fn table_text(
  title: Str,
  columns: [(Text, Align)],
  take rows: List<List<Text>>,
  rest: Rest,
) -> Text {
  if rest.count > 0 {
    blanks = List.filled(columns.size - rest.cells.size - 1, copy "")
    rows.push(rest.cells + blanks + ["({rest.count} more)"])
  }

  lines = [columns.map(((heading, _)) => heading)] + rows
  "{title}\n{unicode.format_table(lines, columns.map(((_, align)) => align))}"
}

fn delay_cells(delay: Int, total: Int) -> List<Text> { [seconds(delay), percent(delay, total)] }

// `delay` is shown first, with its share of all the delay, and then the other cells.
data Row { delay: Int, cells: List<Text> }

data Section { title: Text, columns: List<(Text, Align)>, rows: List<Row> }

// The rows after the first `top` are added up in one, so that no delay drops out of sight.
fn Section.text(self, top: Int, total: Int) -> Text {
  require top > 0

  if @rows.is_empty() { return "{@title}: none\n" }
  listed = @rows.first_items(top)
  others = @rows[listed.size..]
  columns: List<(Text, Align)> = [("DELAY", :right), ("SHARE", :right)] + @columns
  rows = listed.map(row => delay_cells(row.delay, total) + row.cells)
  rest = Rest { count: others.size, cells: delay_cells(others.sum(row => row.delay), total) }
  table_text(@title, columns, rows, rest)
}

fn overview(totals: Profile) -> Section {
  Section {
    title: "Sampled delay: {seconds(totals.total)}",
    columns: [("OUTCOME", :left)],
    rows: totals
      .totals_by(cause => outcome_of(cause))
      .map(((outcome, delay)) => Row { delay, cells: [outcome.label] }),
  }
}

fn ranges(totals: Profile) -> Section {
  Section {
    title: "Hottest ranges",
    columns: [("BYTES", :left), ("FILE", :left)],
    rows: totals.totals_by(charged_region)
      .map(((region, delay)) => Row { delay, cells: [bytes_text(region), region.path] }),
  }
}

fn holders(totals: Profile, parents: Parents, shows_parents: Bool) -> Section {
  // The largest total comes first, so a holder's first region is its worst.
  var worst = Map<Process, Region>()
  for (cause, _) in profile.largest_first(totals.by_cause) {
    if cause is :holder(process, region) and not worst.has(process) { worst[process] = region }
  }

  rows = totals.totals_by(charged_holder).map(((process, delay)) => {
    region = worst.get(process) else panic("a holder was charged for some region")
    var cells = owner_cells(:watched(process))
    if shows_parents { cells += parent_cells(parents.by_holder[process]) }
    Row { delay, cells: cells + [bytes_text(region), region.path] }
  })

  var columns: List<(Text, Align)> = [("PID", :right), ("NAME", :left)]
  if shows_parents { columns += [("PPID", :right), ("PARENT", :left)] }
  Section {
    title: "Costliest holders",
    columns: columns + [("WORST BYTES", :left), ("FILE", :left)],
    rows,
  }
}

// A job that starts a process for each story is spread thinly over the list of holders.
fn programs(totals: Profile) -> Section {
  Section {
    title: "Costliest holders, by name",
    columns: [("NAME", :left)],
    rows: totals
      .totals_by(cause => charged_holder(cause)?.name)
      .map(((name, delay)) => Row { delay, cells: [name] }),
  }
}

fn waiters(totals: Profile) -> Section {
  Section {
    title: "Most delayed waiters",
    columns: [("PID", :right), ("NAME", :left)],
    rows: profile.largest_first(totals.by_waiter)
      .map(((owner, delay)) => Row { delay, cells: owner_cells(owner) }),
  }
}

fn starved(crowds: Crowds) -> Section {
  Section {
    title: "Writers kept waiting by a changing crowd of readers",
    columns: [
      ("STALLS", :right),
      ("LONGEST", :right),
      ("READERS", :right),
      ("PID", :right),
      ("NAME", :left),
      ("BYTES", :left),
      ("FILE", :left),
    ],
    rows: crowds.starved_writers().map(((writer, total)) => Row {
      delay: total.waited,
      cells: ["{total.holdoffs}", seconds(total.longest), "{total.most_readers}"]
        + owner_cells(writer.owner)
        + [bytes_text(writer.wanted), writer.wanted.path],
    }),
  }
}

fn timeline(by_period: Periods, clock: WallClock) -> Section {
  Section {
    title: "Delay by period",
    columns: [
      ("FROM", :left),
      ("OBSERVED", :right),
      ("UNEXPLAINED", :right),
      ("WORST HOLDER", :left),
      ("ITS DELAY", :right),
    ],
    rows: by_period.eventful().map(((start, period)) => Row {
      delay: period.bill.delay,
      cells: [
        clock.text_at(start),
        seconds(period.observed),
        seconds(period.bill.charged_to(:unexplained)),
      ] + worst_holder_cells(period.bill),
    }),
  }
}

fn stalls_text(ranking: Ranking, clock: WallClock, now: Micros) -> Text {
  columns: List<(Text, Align)> = [
    ("LENGTH", :right),
    ("DELAY", :right),
    ("BEGAN", :left),
    ("PID", :right),
    ("NAME", :left),
    ("WORST HOLDER", :left),
    ("ITS DELAY", :right),
    ("BYTES", :left),
    ("FILE", :left),
  ]
  rows = ranking.listed.map(stall => {
    length = seconds(stall.length()) + if stall.until == now { "+" } else { "" }
    [length, seconds(stall.bill.delay), clock.text_at(stall.began)]
      + owner_cells(stall.waiter.owner)
      + worst_holder_cells(stall.bill)
      + [bytes_text(blame.region_of(stall.path, stall.waiter.lock)), stall.path]
  })

  rest = Rest { count: ranking.others, cells: ["", seconds(ranking.others_delay)] }
  table_text("Longest stalls", columns, rows, rest)
}

// `now` is how far into the watch the counting has got. A stall that reaches it is still going.
pub fn text(counted: Tallies, layout: Layout, now: Micros) -> Text {
  totals = counted.totals
  if totals.total == 0 { return "Nobody was seen waiting for a lock.\n" }
  rankings = [
    ranges(totals),
    holders(totals, counted.parents, layout.shows_parents),
    programs(totals),
    waiters(totals),
    starved(counted.crowds),
  ]
  parts = [overview(totals).text(Outcome.all.size, totals.total)]
    + rankings.map(section => section.text(layout.top, totals.total))
    + [timeline(counted.by_period, layout.clock).text(every_row, totals.total)]
    + [stalls_text(counted.by_stall.longest(), layout.clock, now)]
  parts.join("\n")
}
