fn slot_of(host: Int) -> Slot { Slot { service: "search", address: "10.0.0.{host}:80" } }

fn drained(host: Int, started: Int) -> Change {
  Change { slot: slot_of(host), record: Record { drained: started } }
}

test "a slot that changes again keeps its place in line, and has its latest record saved" {
  var backlog = Backlog.new()
  for host in 1..=4 { backlog.add(drained(host, 1)) }
  backlog.add(drained(1, 2))
  expect backlog.changes_in(backlog.oldest(2)) == [drained(1, 2), drained(2, 1)]

  backlog.finish_saving([slot_of(1)])
  backlog.add(drained(1, 3))
  expect backlog.oldest(9) == [2, 3, 4, 1].map(host => slot_of(host))
}
