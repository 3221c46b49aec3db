// Finds writers who are kept waiting by a changing crowd of readers. Linux lets a new reader in
// ahead of a waiting writer, so readers who overlap can hold one off for good, though none stays
// for long.
import ./blame { Micros, Region }
import ./locks { Pid }
import ./sample { Contest, Owner }

pub data Writer { owner: Owner, wanted: Region }

// All the stalls in which a crowd kept one writer waiting.
pub data Starvation { stalls: Int = 0, waited: Int = 0, longest: Int = 0, most_readers: Int = 0 }

// Readers are told apart by pid. Those with none count as one, since they can't be seen to change.
type Readers = Set<Pid?>

// An unbroken run of samples in which a writer was blocked by readers alone.
type Stall { waited: Int, first_readers_left: Readers, all_readers: Readers }

// If no newcomer had been let in, the writer would have its lock by now.
fn Stall.is_starved(self) -> Bool { @first_readers_left.is_empty() }

pub type Crowds { ongoing: Map<Writer, Stall>, ended: Map<Writer, Starvation> }

pub fn Crowds.new() -> Crowds { Crowds { ongoing: Map(), ended: Map() } }

fn writers_behind_readers(contests: [Contest]) -> Map<Writer, Readers> {
  var writers = Map<Writer, Readers>()
  for contest in contests {
    for waiter in contest.waiting {
      blockers = contest.blockers(waiter.lock)
      if blockers.is_empty() or blockers.any(held => held.lock.mode is :exclusive) { continue }
      writer = Writer { owner: waiter.owner, wanted: blame.region_of(contest.path, waiter.lock) }
      writers.get_or_insert(writer, Set()).extend(blockers.map(held => held.lock.pid))
    }
  }

  writers
}

fn count_if_starved(edit totals: Map<Writer, Starvation>, writer: Writer, stall: Stall) {
  if not stall.is_starved() { return }
  edit total = totals.get_or_insert(writer, Starvation {})
  total.stalls += 1
  total.waited += stall.waited
  total.longest = max(total.longest, stall.waited)
  total.most_readers = max(total.most_readers, stall.all_readers.size)
}

pub fn Crowds.add_sample(edit self, contests: [Contest], span: Micros) {
  blocked = writers_behind_readers(contests)
  for writer, stall in @ongoing {
    if not blocked.has(writer) { count_if_starved(edit @ended, writer, stall) }
  }

  @ongoing.retain((writer, _) => blocked.has(writer))
  for writer, readers in blocked {
    edit stall = @ongoing.get_or_insert_by(writer, () => Stall {
      waited: 0,
      first_readers_left: readers,
      all_readers: Set(),
    })

    stall.waited += span
    stall.first_readers_left.retain(reader => readers.has(reader))
    stall.all_readers.add_all(readers)
  }
}

// Call this after a gap in the samples, in which any writer may have had its turn.
pub fn Crowds.end_stalls(edit self) { @add_sample([], 0) }

// Includes the stalls that haven't ended. The writer who waited most comes first.
pub fn Crowds.starved_writers(self) -> List<(Writer, Starvation)> {
  var totals = copy @ended
  for writer, stall in @ongoing { count_if_starved(edit totals, writer, stall) }
  totals.map((writer, total) => (writer, total)).sorted_by(((_, total)) => -total.waited)
}
