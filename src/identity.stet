// Decides whether a file that's found in the folders is the one that a sample saw, and was there
// then. Its inode isn't enough: it may have been moved in since the sample, or made since with the
// inode of one that was removed.
import ./disk_clock { Dating }

// How a file with the sample's inode was found.
pub type Discovery =
  | followed             // in a listing, at the sample, for a wait that was already in the folders
  | listed(Dating)       // in a listing, at the sample, for any other wait
  | during_wait(Dating)  // by a later search, while the newest sample still had the wait
  | after_wait(Dating)   // by a later search, when it no longer did

pub type Verdict = counts | counts_if_wait_was_inside | left_out

// `is_still_waited_for` reads the lock table again, so it's called only when that's needed.
pub fn judge(
  discovery: Discovery,
  sampled: MonotonicTime,
  is_still_waited_for: fn() -> Bool,
) -> Verdict {
  match discovery {
    :followed => :counts
    :listed(dating) | :during_wait(dating) | :after_wait(dating) => {
      if dating.is_surely_before(sampled) { return :counts }

      // The times are too close to call, and can always be for a listed file that keeps changing.
      if discovery is :listed(_) or dating.is_before_or_around(sampled) {
        return if is_still_waited_for() { :counts } else { :counts_if_wait_was_inside }
      }

      // It looks newer than the sample, but so does a file that has only been renamed.
      if discovery is :during_wait(_) { :counts_if_wait_was_inside } else { :left_out }
    }
  }
}

// Whether the wait was already in the folders is known only once the earlier samples are counted.
pub table is_counted(verdict: Verdict, wait_was_inside: Bool) -> Bool {
  :counts                    | _    => true
  :counts_if_wait_was_inside | true => true
  _                          | _    => false
}
