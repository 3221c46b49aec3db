// Reads a report back, for tests. Rows are compared by their words, and not by the spaces between.
pub data Section { title: Text, rows: List<List<Text>> }

fn words_of(line: Str) -> List<Text> { line.words().map(word => copy word) }

// A section has its title, a line of headings and then its rows. This leaves out any with no rows.
pub fn sections_in(report: Str) -> List<Section> {
  report.split_text("\n\n").filter_map(part => {
    lines = part.lines()
    if lines.size < 3 { return none }
    Section { title: lines[0], rows: lines[2..].map(words_of) }
  })
}

// The words in each row of the last section with this title, if there is one.
pub fn words_under(title: Str, report: Str) -> List<List<Text>> {
  sections_in(report).last_where(section => section.title == title)?.rows else []
}

// The same with one space between words, for a section that has to be there.
pub fn rows_under(title: Str, report: Str) -> List<Text> {
  rows = words_under(title, report)
  expect not rows.is_empty()
  rows.map(words => words.join(" "))
}

pub fn has_row(report: Str, row: Str) -> Bool {
  report.lines().any(line => words_of(line).join(" ") == row)
}

pub fn without_sections(report: Str, starting_with: [Str]) -> Text {
  report.split_text("\n\n")
    .filter(part => not starting_with.any(start => part.starts_with(start)))
    .join("\n\n")
}

// The milliseconds in the time that the text begins with, such as 1.250s.
pub fn millis_in(text: Str) -> Int {
  text.cut('s').0.replace(".", "").to_int() else panic("that isn't a time")
}

pub fn millis_after(report: Str, before: Str) -> Int {
  millis_in(report.cut_text(before).1 else panic("the report has no {before}"))
}

pub fn samples_in(report: Str) -> Int {
  report.cut_text(", in ").1?.words().first()?.replace(",", "").to_int()
    else panic("the report counts its samples")
}
