// Of the quiet instances, all but `just_quiet` have expired.
fn after(trust: Trust, quiet: Int, listed: Int, now: Uptime, just_quiet: Int = 0) -> Trust {
  trust.after(Census { listed, quiet, expired: quiet - just_quiet }, now)
}

test "doubt begins when more than half are quiet" {
  expect after(:trusting, 0, 0, 1m) == :trusting
  expect after(:trusting, 2, 4, 1m) == :trusting
  expect after(:trusting, 2, 5, 1m) == :trusting
  expect after(:trusting, 3, 5, 1m) == :doubting(1m, 65s)
  expect after(:trusting, 1, 1, 1m) == :doubting(1m, 65s)
}

test "doubt outlasts the silence by five seconds" {
  expect after(:doubting(1m, 65s), 0, 5, 64999ms) == :doubting(1m, 65s)
  expect after(:doubting(1m, 65s), 0, 5, 65s) == :trusting
}

test "an empty list doesn't end a doubt" {
  expect after(Trust.at_start(), 0, 0, 1h) == :doubting(1h, 1h + 5s)
}

test "doubt only runs out while someone is heard" {
  expect after(:doubting(1m, 11m), 4, 5, 659s) == :doubting(1m, 664s)
  expect after(:doubting(1m, 11m), 4, 5, 660s) == :trusting
  expect after(:doubting(1m, 11m), 5, 5, 660s) == :doubting(660s, 665s)
}

test "doubt starts again when more than half of the survivors fall quiet" {
  expect after(:doubting(1m, 11m), 8, 10, 660s, just_quiet: 2) == :trusting
  expect after(:doubting(1m, 11m), 8, 10, 660s, just_quiet: 3) == :doubting(660s, 665s)
}
