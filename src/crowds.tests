import ./examples { process, reading, story, unidentified, watched, writing }
import ./locks { Lock }
import ./sample { Entry, Process }

// Each word is a sample of 10 microseconds, and lists who holds the bytes that a writer wants. A
// digit is a reader's pid, ? is a reader with none, and W is another writer. In - the writer isn't
// waiting.
fn sample_of(word: Str) -> List<Contest> {
  if word == "-" { return [] }
  held = word.bytes.map(holder => match holder {
    'W' => watched(writing(20, 50, 59))
    '?' => unidentified(reading(none, 0, 9))
    else => watched(reading(Pid.of(Int(holder) - Int('0')), 0, 9))
  })

  [story(held, [watched(writing(30, 0, 99))])]
}

fn starvation_in(samples: Str) -> List<Starvation> {
  var crowds = Crowds.new()
  for word in samples.words() { crowds.add_sample(sample_of(word), 10) }
  crowds.starved_writers().map(((_, total)) => total)
}

test "a writer who outlasts all the first readers is starved, for the whole stall" {
  starved = Starvation { holdoffs: 1, waited: 30, longest: 30, most_readers: 4 }
  expect starvation_in("12 23 34") == [starved]
  expect starvation_in("- 12 23 34 -") == [starved]
}

test "a few readers who take turns are a changing crowd too" {
  expect starvation_in("12 2 12 1")
    == [Starvation { holdoffs: 1, waited: 40, longest: 40, most_readers: 2 }]
}

test "one slow reader isn't a changing crowd, whoever comes and goes beside it" {
  expect starvation_in(each("1 1 1", "12 12 12", "123 12 1", "12 13 14")) == []
}

test "readers aren't blamed across a break in the wait, or for another writer's turn" {
  expect starvation_in(each("1 - 2", "1 W 2", "1W 2W 3W")) == []
}

test "readers with no pid aren't guessed to have changed" { expect starvation_in("? ?? ?") == [] }

test "a writer's stalls add up" {
  expect starvation_in("1 2 3 - 4 4 - 5 6")
    == [Starvation { holdoffs: 2, waited: 50, longest: 30, most_readers: 3 }]
}

test "writers who share a row each add their own delay" {
  var crowds = Crowds.new()
  writers = List.filled(3, unidentified(Lock { ..writing(none, 0, 9), kind: :open_file }))
  for pid in 1..=2 {
    crowds.add_sample([story([watched(reading(pid, 0, 9))], writers)], 10)
  }

  expect crowds.starved_writers().map(((_, total)) => total)
    == [Starvation { holdoffs: 1, waited: 60, longest: 20, most_readers: 2 }]
}

test "a gap in the samples ends a stall" {
  var crowds = Crowds.new()
  crowds.add_sample(sample_of("1"), 10)
  crowds.end_all()
  crowds.add_sample(sample_of("2"), 10)
  expect crowds.starved_writers() == []
}

test "readers of other bytes don't starve a writer" {
  var crowds = Crowds.new()
  for pid in 1..=3 {
    crowds.add_sample([story([watched(reading(pid, 100, 109))], [watched(writing(30, 0, 99))])], 10)
  }

  expect crowds.starved_writers() == []
}

// README.md gives this limit. The two readers may each have let go between the samples.
test "readers who are there in every sample aren't seen to change" {
  expect starvation_in("12 21 12 21") == []
}

// What one sample shows of a writer: the readers in its way, and whether another writer is too.
type Reader = Int where 0 <= it <= 3  // 0 has no pid.
type Look = not_waiting | behind(readers: List<Reader>, is_behind_writer: Bool)
type Span = Int where 0 <= it <= 9
data Names { is_writer_renamed: Bool = false, is_file_renamed: Bool = false }
type Step = sample(first: Look, second: Look, span: Span, names: Names) | gap

fn Names.path(self) -> Text {
  if @is_file_renamed { "final" } else { "story" }
}

fn Names.owner(self, writer: Int) -> Owner {
  :watched(Process {
    ..process(30 + writer),
    name: if @is_writer_renamed { "saver" } else { "editor" },
  })
}

// The first writer is process 30 and wants bytes 0 to 99. The second wants the next 100.
fn Look.entries(self, writer: Int, names: Names) -> (List<Entry>, List<Entry>) {
  :behind(readers, is_behind_writer) = self else return ([], [])
  start = 100 * writer
  var held = readers.map(reader => if reader == 0 {
    unidentified(reading(none, start, start + 9))
  } else {
    watched(reading(reader, start, start + 9))
  })

  if is_behind_writer { held.push(watched(writing(20, start + 50, start + 59))) }
  (held, [Entry { lock: writing(30 + writer, start, start + 99), owner: names.owner(writer) }])
}

// Cuts the writer's whole history into holdoffs, and then judges each one. This adds up those that
// end under the given names.
fn model_starvation(steps: [Step], writer: Int, last_names: Names) -> Starvation {
  var holdoffs: List<List<(List<Reader>, Span, Names)>> = [[]]
  for step in steps {
    if step is :sample(first, second, span, names)
        and [first, second][writer] is :behind(readers, false)
        and not readers.is_empty() {
      holdoffs[holdoffs.size - 1].push((readers, span, names))
    } else {
      holdoffs.push([])
    }
  }

  starved = holdoffs.filter(
    holdoff => holdoff.last()?.2 == last_names
      and holdoff[0].0.all(reader => holdoff.any(((readers, _, _)) => not readers.has(reader)))
  )

  lengths = starved.map(holdoff => holdoff.sum(((_, span, _)) => span))
  crowds = starved.map(
    holdoff => [0, 1, 2, 3].count(reader => holdoff.any(((readers, _, _)) => readers.has(reader)))
  )
  Starvation {
    holdoffs: starved.size,
    waited: lengths.sum(),
    longest: lengths.max() else 0,
    most_readers: crowds.max() else 0,
  }
}

fn names_for(number: Int) -> Names {
  Names { is_writer_renamed: number % 2 == 1, is_file_renamed: number / 2 % 2 == 1 }
}

fn expect_model_agrees(steps: [Step]) {
  var crowds = Crowds.new()
  for step in steps {
    match step {
      :gap => crowds.end_all()
      :sample(first, second, span, names) => {
        (one, other) = (first.entries(0, names), second.entries(1, names))
        contest = Contest { path: names.path(), held: one.0 + other.0, waiting: one.1 + other.1 }
        crowds.add_sample([contest], span)
      }
    }
  }

  found = crowds.starved_writers()
  expect found.map(((_, total)) => -total.waited).is_sorted()
  for writer in 0..2 {
    for names in List.filled_by(4, names_for) {
      expected = model_starvation(steps, writer, names)
      own = found.filter(
        ((who, _)) => who.owner == names.owner(writer) and who.wanted.path == names.path()
      )
      expect own.map(((_, total)) => total) == if expected.holdoffs == 0 { [] } else { [expected] }
    }
  }
}

test "two writers' stalls match a plain model" (steps: List<Step>) { expect_model_agrees(steps) }

// Generated steps seldom make a long holdoff.
test "every five samples of two readers match the model" {
  looks: List<Look> = [
    :not_waiting,
    :behind([1], false),
    :behind([2], false),
    :behind([1, 2], false),
    :behind([1], true),
  ]
  for number in 0..looks.size.pow(5) {
    history = List.filled_by(5, at => looks[number / looks.size.pow(at) % looks.size])
    for renames in 0..2 {
      expect_model_agrees(
        List.filled_by(
          5,
          at => :sample(history[at], history[4 - at], at + 1, names_for(renames * at)),
        )
      )
    }
  }
}
