// Adds up the samples in each of the ways that the report shows.
import ./bills { Account }
import ./crowds { Crowds }
import ./micros { Micros }
import ./parents { Parents }
import ./periods { Periods }
import ./profile { Profile }
import ./sample { Contest, Process, Slot }
import ./stalls { Stalls, Top }

pub type Tallies {
  pub readonly samples: Int = 0,
  pub readonly totals: Profile = Profile.new(),
  pub readonly parents: Parents = Parents.new(),
  pub readonly crowds: Crowds = Crowds.new(),
  pub readonly by_period: Periods,
  pub readonly by_stall: Stalls,
}
  // All the delay is in the periods once, and in the stalls once.
  claim @by_period.delay() == @totals.total and @by_stall.delay() == @totals.total

  // The periods charge each name its total for the watch, and leave just as much unexplained.
  claim every account: Account {
    @by_period.charged_to(account) == @totals.charged_to(account)
  }

// The first period began `lead` before the watch.
pub fn Tallies.new(period: Micros, lead: Micros, top: Top) -> Tallies {
  require lead < period
  claim result.totals.observed == 0

  Tallies { by_period: Periods.new(period, lead), by_stall: Stalls.new(top) }
}

pub fn Tallies.add_sample(edit self, contests: [Contest], slot: Slot) {
  claim @totals.observed == old @totals.observed + slot.span

  waits = @totals.add_sample(contests, slot.span)
  @by_period.add_sample(profile.joint_bill(waits), slot.began, slot.span)
  if slot.follows_gap {
    @crowds.end_all()
    @by_stall.end_all()
  }

  @by_stall.add_sample(waits, slot.began, slot.span)
  @crowds.add_sample(contests, slot.span)
  @samples += 1
}

// If parents are to be shown, call this for every sample, with those that were read along with it.
pub fn Tallies.add_parents(edit self, contests: [Contest], seen: Map<Process, Process?>) {
  @parents.add_sample(contests, seen)
}

pub fn Tallies.add_gap(edit self, began: Micros, span: Micros) { @by_period.add_gap(began, span) }
