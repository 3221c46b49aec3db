import ./examples { process, reading, story, watched, writing }

fn held_by(pid: Int) -> Contest {
  story([watched(reading(pid, 0, 9))], [watched(writing(9, 0, 9))])
}

test "a holder keeps its first parent, even if that couldn't be shown" {
  choices: List<Process?> = [none, process(3), process(4)]
  (first, later) = (each(choices), each(choices))
  var parents = Parents.new()
  parents.add_sample([held_by(1)], Map.of_pairs([(process(1), first)]))
  parents.add_sample([], Map())
  parents.add_sample([held_by(1)], Map.of_pairs([(process(1), later)]))
  expect parents.by_holder[process(1)] == first
}

test "a sample that sees a holder but doesn't charge it doesn't settle its parent" {
  var parents = Parents.new(), seen = Map<Process, Process?>()
  seen[process(1)] = process(3)
  seen[process(2)] = process(3)
  parents.add_sample([held_by(1)], seen)
  seen[process(2)] = process(4)
  parents.add_sample([held_by(2)], seen)
  expect parents.by_holder.values() == [process(3), process(4)]
}
