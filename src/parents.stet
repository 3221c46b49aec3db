// Remembers each holder's parent, as of the first sample in which the holder was charged. This is
// kept apart from the totals, so that a change of parent can't split a holder's row.
import ./sample { Contest, Process }

pub type Parents { pub readonly by_holder: Map<Process, Process?> = Map() }

pub fn Parents.new() -> Parents { Parents {} }

spec fn is_holder_in(contests: [Contest], holder: Process) -> Bool {
  any contest in contests {
    any held in contest.held { held.owner == :watched(holder) }
  }
}

// `seen` was read along with the sample. It also has the holders of files outside the folders, who
// aren't charged.
pub fn Parents.add_sample(edit self, contests: [Contest], seen: Map<Process, Process?>) {
  // A holder's first sample settles its parent, and no other sample does.
  claim every holder: Process {
    @by_holder.has(holder) == ((old @by_holder).has(holder) or is_holder_in(contests, holder))
  }

  claim every holder, _ in @by_holder {
    @by_holder.get(holder)
      == if (old @by_holder).has(holder) { (old @by_holder).get(holder) } else { seen.get(holder) }
  }

  for at, contest in contests {
    invariant every holder: Process {
      @by_holder.has(holder)
        == ((old @by_holder).has(holder) or is_holder_in(contests[..at], holder))
    }

    for held in contest.held {
      if held.owner is :watched(holder) and not @by_holder.has(holder) {
        @by_holder[holder] = seen[holder]
      }
    }
  }
}
