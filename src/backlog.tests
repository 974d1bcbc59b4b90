fn slot_of(host: Int) -> Slot { Slot { service: "search", address: "10.0.0.{host}:80" } }

fn drained(host: Int, started: Int) -> Change {
  Change { slot: slot_of(host), record: Record { drained: started } }
}

test "a slot that changes again keeps its place in line, and has its latest record saved" {
  var backlog = Backlog.new()
  for host in 1..=4 { backlog.add(drained(host, 1)) }
  backlog.add(drained(1, 2))
  records = backlog.begin_saving(backlog.oldest(1))
  expect records == Map.of_pairs([(slot_of(1), Record { drained: 2 })])

  backlog.finish_saving(records)
  backlog.add(drained(1, 3))
  expect backlog.oldest(9) == [2, 3, 4, 1].map(host => slot_of(host))
}

test "instances that come and go while the disk is out don't pile up" {
  var backlog = Backlog.new()
  for host in 1..=100 {
    backlog.add(Change { ..drained(host, 1), was_vacant: true })
    _ = backlog.begin_saving(backlog.oldest(3))
    if host > 1 {
      backlog.add(Change { slot: slot_of(host - 1), record: Record {} })
    }
  }

  expect backlog.oldest(100) == [1, 2, 3, 100].map(host => slot_of(host))
}

type Host = Int where 1 <= it <= 2
type Started = Int where 1 <= it <= 2
type Ending = saved | lost | saved_but_failed
type Step = set(Host, Started?) | pick_up | save(Host, Ending)

test "however saves end, a slot that isn't waiting is right on the disk" (steps: List<Step>) {
  var memory = Map<Slot, Record>(), disk = Map<Slot, Record>()
  var inbox = Backlog.new(), backlog = Backlog.new()
  for step in steps {
    match step {
      :set(host, started) => {
        slot = slot_of(host)
        was_vacant = memory.get(slot)?.drained is none
        memory[slot] = Record { drained: started }
        inbox.add(Change { slot, record: memory[slot], was_vacant })
      }
      :pick_up => backlog.add_all(inbox.take_all())
      :save(host, ending) => {
        records = backlog.begin_saving([slot_of(host)])
        if ending is not :lost {
          for slot, record in records { disk[slot] = record }
        }

        if ending is :saved { backlog.finish_saving(records) }
      }
    }

    for slot, record in memory {
      expect (inbox.oldest(2) + backlog.oldest(2)).has(slot)
        or disk.get(slot)?.drained == record.drained
    }
  }
}
