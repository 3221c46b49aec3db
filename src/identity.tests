// Times are in milliseconds after the sample. Returns the verdicts on a file that's listed, found
// during the wait and found after it.
fn verdicts(came: Int, found: Int, is_still_waited_for: Bool) -> List<Verdict> {
  sampled = Clock.monotonic()
  dating = Dating { found: sampled + found * 1ms, age: (found - came) * 1ms }
  [Discovery.listed(dating), :during_wait(dating), :after_wait(dating)].map(
    discovery => judge(discovery, sampled, () => is_still_waited_for)
  )
}

test "a followed wait counts, with no second look at the table" {
  expect judge(:followed, Clock.monotonic(), () => panic("the table was read")) == :counts
}

test "a file that came more than 20ms before the sample counts, however it's found" {
  expect verdicts(came: -21, found: 500, is_still_waited_for: false) == [:counts, :counts, :counts]
}

test "the table settles times that are too close to call" {
  (came, found) = each((-20, 500), (0, 500), (20, 20))
  expect verdicts(came, found, is_still_waited_for: true) == [:counts, :counts, :counts]
  expect verdicts(came, found, is_still_waited_for: false)
    == List.filled(3, Verdict.counts_if_wait_was_inside)
}

test "a file that looks newer is left out if the wait has ended when a search finds it" {
  (came, found) = each((1, 500), (21, 21))
  expect verdicts(came, found, is_still_waited_for: true)
    == [:counts, :counts_if_wait_was_inside, :left_out]
}
