// Lemmas for the proof that a delay is divided in equal parts.
part of blame

spec fn Debt.owed_for_all(self, some_blockers: [Entry], cause: Cause, rounding: Int) -> Int {
  some_blockers.sum(held => @owed_for(held, cause, rounding))
}

// Says that the charges to `cause` are what it owes for these holders' locks.
spec fn Debt.is_paid_by(self, charges: [Charge], holders: [List<Entry>], cause: Cause) -> Bool {
  holders.sum(holder => @owed_for_all(holder, cause, 0))
    <= charged(cause, charges)
    <= holders.sum(holder => @owed_for_all(holder, cause, 1))
}

proof fn count_by_groups(groups: [List<Entry>], entry: Entry) {
  claim groups.flat_map(group => group).count_of(entry)
    == groups.sum(group => group.count_of(entry))
}

proof fn adds_up_by_holder(debt: Debt, holders: [List<Entry>], cause: Cause, rounding: Int) {
  require is_permutation(holders.flat_map(holder => holder), debt.blockers)
  claim holders.sum(holder => debt.owed_for_all(holder, cause, rounding))
    == debt.owed_for_all(debt.blockers, cause, rounding)

  regrouped = holders.flat_map(holder => holder)
  sum_by_pieces(regrouped, holders, held => debt.owed_for(held, cause, rounding))
}

// The delay is rounded twice, once for the holder and once for the lock, but is still off by no
// more than a microsecond.
proof fn holder_pays_its_part(
  debt: Debt,
  holder: [Entry],
  part: Int,
  charges: [Charge],
  cause: Cause,
) {
  require debt.delay >= 0,
    count_holders(debt.blockers) > 0,
    holder.size > 0,
    charges.size == holder.size
  require debt.delay / count_holders(debt.blockers)
    <= part
    <= debt.delay / count_holders(debt.blockers) + 1
  require every held in holder { count_locks(debt.blockers, held) == holder.size }
  require every at in 0..holder.size { describes(charges[at].cause, debt.path, holder[at]) }
  require every charge in charges {
    part / holder.size <= charge.delay <= (part + holder.size - 1) / holder.size
  }

  claim debt.owed_for_all(holder, cause, 0)
    <= charged(cause, charges)
    <= debt.owed_for_all(holder, cause, 1)

  least = debt.delay / count_holders(debt.blockers) / holder.size
  prove least <= part / holder.size
  prove every at in 0..holder.size {
    (charges[at].cause == cause) == describes(cause, debt.path, holder[at])
  }
}
