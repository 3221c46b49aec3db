import ./examples { reading, story, unidentified, watched, writing }

// Each word is a sample of 10 microseconds, and lists who holds the bytes that a writer wants. A
// digit is a reader's pid, ? is a reader with none, and W is another writer. In - the writer isn't
// waiting.
fn sample_of(word: Str) -> List<Contest> {
  if word == "-" { return [] }
  held = word.bytes.map(holder => match holder {
    'W' => watched(writing(20, 50, 59))
    '?' => unidentified(reading(none, 0, 9))
    else => watched(reading(Pid.of(Int(holder) - Int('0')), 0, 9))
  })

  [story(held, [watched(writing(30, 0, 99))])]
}

fn starvation_in(samples: Str) -> List<Starvation> {
  var crowds = Crowds.new()
  for word in samples.words() { crowds.add_sample(sample_of(word), 10) }
  crowds.starved_writers().map(((_, total)) => total)
}

test "a writer who outlasts all the first readers is starved, for the whole stall" {
  starved = Starvation { stalls: 1, waited: 30, longest: 30, most_readers: 4 }
  expect starvation_in("12 23 34") == [starved]
  expect starvation_in("- 12 23 34 -") == [starved]
}

test "a few readers who take turns are a changing crowd too" {
  expect starvation_in("12 2 12 1")
    == [Starvation { stalls: 1, waited: 40, longest: 40, most_readers: 2 }]
}

test "one slow reader isn't a changing crowd, whoever comes and goes beside it" {
  expect starvation_in(each("1 1 1", "12 12 12", "123 12 1", "12 13 14")) == []
}

test "readers aren't blamed across a break in the wait, or for another writer's turn" {
  expect starvation_in(each("1 - 2", "1 W 2", "1W 2W 3W")) == []
}

test "readers with no pid aren't guessed to have changed" { expect starvation_in("? ?? ?") == [] }

test "a writer's stalls add up" {
  expect starvation_in("1 2 3 - 4 4 - 5 6")
    == [Starvation { stalls: 2, waited: 50, longest: 30, most_readers: 3 }]
}

test "a gap in the samples ends a stall" {
  var crowds = Crowds.new()
  crowds.add_sample(sample_of("1"), 10)
  crowds.end_stalls()
  crowds.add_sample(sample_of("2"), 10)
  expect crowds.starved_writers() == []
}

test "readers of other bytes don't starve a writer" {
  var crowds = Crowds.new()
  for pid in 1..=3 {
    crowds.add_sample([story([watched(reading(pid, 100, 109))], [watched(writing(30, 0, 99))])], 10)
  }

  expect crowds.starved_writers() == []
}
