# Nearby Service Directory
A UDP server that tells a program where to find a service. Instances announce themselves in repeated
datagrams, and each lookup gets a steady subset of up to five, from the caller's zone if that has
enough capacity. If most instances fall silent together, it serves the last known list, marked stale.

## Running it
    stet build
    tmp/main --listen 127.0.0.1:7400 --data data

Then, in bash:

    ask() { exec 3<>/dev/udp/127.0.0.1/7400; echo "$*" >&3; timeout 1 dd bs=512 count=1 status=none <&3; }
    now=$(date +%s)000
    ask UP a search 10.0.0.1:80 $now $now east 60     # OK a
    ask UP b search 10.0.1.1:80 $now $now west 100    # OK b
    ask FIND c search web-1 east 50                   # STALE c 1, and the eastern instance
    ask FIND d search web-1 east 100                  # STALE d 2, as 60 isn't enough
    ask DRAIN e search 10.0.0.1:80 $now               # OK e
    ask UP f search 10.0.0.1:80 $now $now east 60     # ERR f drained

A server that has just started says `STALE`. It says `FRESH` once instances have been repeating their
`UP` for about 5 seconds.

**There's no sign-in,** so any sender that's allowed can announce or drain any instance. By default
that's this machine and the private networks, and `--allow 10.1.0.0/16,fd00::/8` replaces those.
`--data` is the folder where the list and the drains are saved.

## The protocol
A request is one datagram of words, and so is its reply. Repeat a request that gets no reply.

| Request | Reply |
|-|-|
| `UP tag service address started sent zone capacity` | `OK tag`. Send this every 2 seconds |
| `DRAIN tag service address started` | `OK tag`, once it's on disk. Stop sending `UP`, and repeat this until you get `OK`, after a refusal too |
| `FIND tag service caller zone enough` | `FRESH tag n` or `STALE tag n`, and n lines of `address zone capacity` |

- `tag` (up to 36 characters) is yours to choose. `service` and `caller` (up to 128) and `zone` (up
  to 32) are names. All are printable ASCII with no spaces, and case matters.
- `address` is an IP address and a port, such as `10.0.0.1:80` or `[fd00::1]:80`.
- `started` is when the instance started, and `sent` is the time now, both in milliseconds since
  1970. An instance keeps its `started` for life, and the next one at its address has a later one.
- `capacity` is from 0 to 1,000,000, in any unit that a service agrees on. An instance with more is
  offered to more callers, and one with 0 isn't offered.
- `enough` is from 1 to 10^12. If the service has less capacity than that in the caller's zone, the
  missing share of the five places, rounded up, goes to other zones. Nearby instances come first,
  and keep at least one place.

| `ERR tag …` | Means |
|-|-|
| `malformed` | A field is missing, extra or out of range |
| `drained` | This instance has drained, or a later one at its address has |
| `outdated` | A newer heartbeat for this address has already arrived |
| `clock` | `sent` is over an hour from the directory's time, or an unlisted drain's `started` is over an hour ahead |
| `full` | There are 100,000 instances, 10,000 in this service, or 600,000 instances and drains together. A listed instance can still renew and drain |
| `unsaved` | The drain has taken effect, but may not outlast a restart |

**Using a reply.** Take its instances in turn, and don't weight them by capacity again, since the
choice of subsets has already done that. With capacities of 4 to 1, taking turns gave loads of 3.5
to 1, and weighting again gave 11.9 to 1.

**Silence.** An instance is dropped after 10 seconds of silence. But while more than half of all
instances have been silent for 5 seconds, and for 5 seconds afterward, nobody is dropped for
silence and replies are `STALE`. That ends early if some instances are heard for 10 minutes. Those
10 minutes start again if most of the survivors fall silent together.

**Drains.** A drain is remembered until its instance has sent nothing for 12 hours. By then, any
heartbeat from before it is refused for its date, as long as the directory's clock is right. A drain
that's refused isn't remembered, so repeat a `DRAIN` until it gets `OK`, whatever else it gets first.

**Restarts.** A directory that starts on the same data has its list back before its first reply. After
SIGTERM that's exactly the list that it had. After a crash or a power failure it may lack the changes
of the last 5 seconds, but never a confirmed drain. Both assume a working disk, and after a disk fault
saving catches up by itself. Silence is counted from the start, so the 10 minutes begin again.

If the directory was down for over an hour by its own clock, give or take two minutes, the list is too
old. It's discarded for good, and the drains are kept. If the clock has gone back, the list is kept.

## Limits
- **Repeated silences.** Dead instances stay listed, marked stale, for as long as the survivors keep
  falling silent together less than 10 minutes apart.
- **Instances' clocks mustn't go back.** One whose clock steps back by about 10 seconds or more can be
  dropped until its next heartbeat. One whose `started` is before its drained predecessor's is
  refused until it takes a later one.
- **A refused drain protects nobody.** After `clock` or `full`, a late heartbeat can list the instance
  once the cause has passed, until the drain is repeated or the instance falls silent.
- **Drains can outstay their 12 hours.** Those start again at each restart, and a drain whose removal
  hasn't been saved by then comes back. Drains take room, so near 600,000 they can shut
  instances out.
- **Callers share one line of lookups.** One that floods it costs the others their replies.

## What's proved
These are about rules that are given the time, and apart from those on restarts, about one run of the
process. They take std's word for which IP address and port a text names.

**Drains** (src/directory.stet, src/directory_runs.stet)
- While an accepted drain is remembered, its address is only offered for an instance that started
  later. A listed instance's drain is always accepted, and a drain is only forgotten 12 hours after
  it was last renewed.
- A heartbeat that an instance sent before its accepted drain is refused however late it comes, even
  once the drain is forgotten. That's if the instance's clock was at most an hour ahead, and the
  directory's has lost less than ten hours since.

**Silence** (the same files)
- A heartbeat is accepted exactly when none of `drained`, `outdated`, `clock` and `full` applies.
  Only an accepted heartbeat counts as hearing from a listed instance, and only from its own.
- Once a heartbeat has been accepted, only a check for silence changes whether the list is stale, by
  the times given above. While the list is fresh, it drops exactly those silent for 10 seconds. So
  after a check, no fresh answer has such an instance, whatever else was heard or refused.
- If everyone falls silent within 5 seconds of each other, no later check changes any subset, and
  from 5 seconds on they mark it stale.
- Once a check finds that most of those heard in the last 10 seconds have been silent for 5, the list
  is stale and no check drops anyone for 10 minutes, for as long as most of the list is silent.

**Restarts** (the same files, and src/saved.stet)
- The rules report every change to an instance's `started`, zone or capacity, every arrival and drop,
  and every drain that's made or forgotten. A heartbeat that changes none of those isn't reported.
- Given an exact copy of those, in any order, a restart gives each caller the same subset.
- From a drain on, what there is to save of its address doesn't have its instance, even once the drain
  is forgotten, unless a heartbeat from that instance is accepted.
- After a start, no answer is fresh for 5 seconds, nor until a heartbeat has been accepted. For 10
  minutes none is fresh for as long as most of the listed instances haven't been heard since the start.
- A list that was last saved up to 61 minutes ago, or in the future, doesn't count as too old. One that
  was last saved 62 minutes ago or more does.

That the disk gets the copy and the date, and that a start reads them, is only tested.

**Subsets** (src/subset.stet)
- The same instances give a caller the same subset, in whatever order they were listed. A heartbeat
  that repeats its zone and capacity changes no subset.
- No address appears twice in a subset, and each is listed for that service and has capacity.
- A caller is offered another zone exactly when its own has less than enough and another has some
  capacity. As many places spill as is said above, if there are instances for them. Nearby
  instances come first, and fill as many of the other places as they can.

**Datagrams** (src/instance.stet, src/protocol.stet)
- Two spellings of an accepted address count as one exactly when they name the same IP address and
  port. `UP` and `DRAIN` are both read that way, and an address is shown as RFC 5952 has it.
- A lookup's reply has the answer's freshness and its instances, one to a line and in order. No
  reply is over 508 bytes.
- None of the rules above panics, and nor does reading or writing a datagram.

**The server** (src/server.stet)
- The task that saves drains only says `OK` if its latest save succeeded, and a drain isn't
  confirmed as it's received. That the save then has the drain on disk is only tested.
- A drain or a heartbeat's news is noted for saving, and a change only leaves the backlog as saved
  after a save that had it has succeeded.
- The code that reads and answers datagrams uses no files. That the store can't hold it up is only
  tested.
- A check for silence that's due is made before a heartbeat or a drain is handled.

## What's only tested
- That valid addresses are accepted, that a request's other fields are read correctly, and which
  reason a refusal gives. A plain model (src/model.tests) predicts whole replies across zones,
  services, limits, restarts and long silences.
- Which instances a named caller gets, which is fixed so that an upgrade moves nobody, and how
  evenly callers are spread (src/subset.tests).
- The rest of the server: that it checks for silence each second and before lookups, ignores other
  networks, exits with the right codes, and keeps a confirmed drain through crashes, power failures
  and disk faults (src/main.tests).
- That the list outlasts SIGTERM, crashes and disk faults, that saving catches up, that a list that's
  too old goes for good, and that a repeated heartbeat writes nothing (src/main.tests,
  src/backlog.tests). test/saved_list.py restarts the real build at the full limits.
- That a long pause of the process counts as a mass silence (test/pause.py).
- That heartbeats and lookups are answered while the disk hangs (test/hung_disk.py, which is skipped
  without strace).
- The real limits, and that announcements get through a flood of lookups (test/run.py).
- That a restart leaves room for the instances that were listed (src/comparison.tests,
  test/restart.py).

Measured by hand, the server uses about 250 MB at the limits and starts in about 2 seconds, and a
lookup among 10,000 instances takes about 0.6 ms. Data from the build that only saved drains opens with
its drains and an empty list. That build refuses data that this one has saved to.
