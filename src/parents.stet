// Remembers each holder's parent, as of the first sample in which the holder was charged. This is
// kept apart from the totals, so that a change of parent can't split a holder's row.
import ./sample { Contest, Process }

pub type Parents { pub readonly by_holder: Map<Process, Process?> = Map() }

pub fn Parents.new() -> Parents { Parents {} }

// `seen` was read along with the sample. It also has the holders of files outside the folders, who
// aren't charged.
pub fn Parents.add_sample(edit self, contests: [Contest], seen: Map<Process, Process?>) {
  for contest in contests {
    for held in contest.held {
      if held.owner is :watched(holder) and not @by_holder.has(holder) {
        @by_holder[holder] = seen[holder]
      }
    }
  }
}
