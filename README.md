# Nearby Service Directory
This is a UDP server that tells a program where to find a service, such as search.

A service runs as several *instances*, each at its own address, in a *zone* such as a data center. Each
instance sends the directory a *heartbeat* every 2 seconds, and *drains* when it's about to stop. A
program that needs the service is a *caller*. Its lookup gets a *subset* of the instances, by default up
to five, which stays the same for as long as they do. They come from the caller's own zone if that has
enough capacity.

If most instances fall silent together, the directory suspects its own network, and serves the last known
list, marked stale. An operator can see what's listed, close a failing zone, and say that a silence is
real.

## Running it
Build the server and start it. It runs until you press Ctrl-C or send it SIGTERM.

    stet build
    tmp/main --listen 127.0.0.1:7400 --data data

In another terminal, define these two functions in bash. `ask` sends one request and prints its reply,
and `now` prints the time in milliseconds.

    ask() { exec 3<>/dev/udp/127.0.0.1/7400; echo "$*" >&3; timeout 1 dd bs=512 count=1 status=none <&3; }
    now() { echo "$(date +%s)000"; }

This example announces two instances of `search`, looks them up for the caller `web-1`, and drains them.
The second word of a request is a tag, which its reply repeats. The comments show the replies.

    started=$(now)
    ask UP a search 10.0.0.1:80 $started $(now) east 60     # OK a
    ask UP b search 10.0.1.1:80 $started $(now) west 100    # OK b
    ask FIND c search web-1 east 50                         # STALE c 1, and the eastern instance
    ask FIND d search web-1 east 100                        # STALE d 2, as 60 isn't enough
    ask DRAIN e search 10.0.0.1:80 $started                 # OK e
    ask UP f search 10.0.0.1:80 $started $(now) east 60     # ERR f drained
    ask DRAIN g search 10.0.1.1:80 $started                 # OK g

A server that has just started says `STALE`. It says `FRESH` once instances have been repeating their
`UP` for about 5 seconds.

**There's no sign-in,** so any sender that's allowed can announce or drain any instance. By default
that's this machine and the private networks, and `--allow 10.1.0.0/16,fd00::/8` replaces those.
`--operators` takes networks the same way, and says which of the allowed senders are operators. By
default that's this machine. `--data` is the folder where the list, the drains and the zones are saved.
Each option can only be given once, so separate several networks with commas.

## The protocol
A request is one datagram of words, and so is its reply. Spaces or tabs separate the words, the command
is in capitals, and a number may have leading zeros. Repeat a request that gets no reply.

| Request | Reply |
|-|-|
| `UP tag service address started sent zone capacity` | `OK tag`. This is the heartbeat, so send it every 2 seconds |
| `DRAIN tag service address started` | `OK tag`, once it's on disk. Stop sending `UP`, and repeat this until you get `OK`, after a refusal too |
| `FIND tag service caller zone enough [places]` | `FRESH tag n` or `STALE tag n`, and n lines of `address zone capacity` |

- `tag` (up to 36 characters) is yours to choose. `service` and `caller` (up to 128) and `zone` (up
  to 32) are names. All are printable ASCII with no spaces, and case matters.
- `address` is an IP address and a port, such as `10.0.0.1:80` or `[fd00::1]:80`. It can't be
  unspecified, multicast or the broadcast address, 255.255.255.255.
- `started` is when the instance started, and `sent` is the time now, both in milliseconds since
  1970. An instance keeps its `started` for life, and the next one at its address has a later one.
- `capacity` is from 0 to 1,000,000, in any unit that a service agrees on. An instance with more is
  offered to more callers, and one with 0 isn't offered.
- `enough` is from 1 to 10^12, in the same unit. If the service has less capacity than that in the
  caller's zone, the zone is low, and the missing share of the places, rounded up, goes to other zones.
  Nearby instances come first, keep at least one place, and fill any that other zones can't.
- `places` is from 2 to 16, and is 5 if it's left out. The caller gets up to that many instances, as
  far as one packet holds them (see Limits). It isn't remembered, and asking for more doesn't make a
  zone low.

| `ERR tag …` | Means |
|-|-|
| `malformed` | A field is missing, extra or out of range, or has a byte that isn't printable ASCII |
| `drained` | This instance has drained, or a later one at its address has |
| `outdated` | A newer heartbeat for this address has already arrived. But see Successors |
| `clock` | `sent` is over an hour from the directory's time, or an unlisted drain's `started` is over an hour ahead |
| `full` | There are 100,000 instances, 10,000 in this service, or 600,000 instances and drains together. A listed instance can still renew and drain |
| `unsaved` | The drain has taken effect, but may not outlast a restart |

**Using a reply.** Take its instances in turn, and don't weight them by capacity again, since the
choice of subsets has already done that. With capacities of 4 to 1, taking turns gave loads of 3.5
to 1, and weighting again gave 11.9 to 1. Limits says when taking turns can overload a small instance.

**How many places.** Ask for more than five when a few callers send most of a service's work, as
gateways do. Each picks its instances without knowing the others', so four gateways with five places
leave about 15 of 30 equal instances idle, and with 16 places 1 or 2. Many callers cover a service with
five, and a small job that needs one instance and a spare can ask for 2. Raising `places` only adds
instances, so a caller keeps its connections.

**Silence.** An instance is dropped after 10 seconds of silence. But while more than half of all
instances have been silent for 5 seconds, and for 5 seconds afterward, the directory doubts its own
network. Nobody is then dropped for silence, and replies are `STALE`. All services count together, so a
small one that dies while the others are heard is dropped as usual.

A doubt lasts for as long as nobody is heard. If a minority is heard for 10 minutes, the silence is
believed, or a real loss would be served forever. Those 10 minutes start again if most of the survivors
fall silent together.

**Successors.** A heartbeat with a later `started` takes an address at once. Once the listed instance has
been silent for 10 seconds, so does any heartbeat whose `sent` is within 5 seconds of the directory's
time, unless it's `drained`. So a crashed instance whose clock was ahead doesn't shut out the next one,
even while the list is stale.

**Drains.** A drain is remembered until its instance has sent nothing for 12 hours. By then, any
heartbeat from before it is refused for its date, as long as the directory's clock is right. A drain
that's refused isn't remembered, so repeat a `DRAIN` until it gets `OK`, whatever else it gets first. A
drained address can come back as a new instance, which is one with a later `started`.

**Restarts.** A directory that starts on the same data has its list back before its first reply. After
SIGTERM that's exactly the list that it had. After a crash or a power failure it may lack the changes
of the last 5 seconds, but never a confirmed drain. Both assume a working disk, and after a disk fault
saving catches up by itself. Silence is counted from the start, so the 10 minutes begin again.

If the directory was down for over an hour by its own clock, give or take two minutes, the list is too
old. It's discarded for good, and the drains and zones are kept. If the clock has gone back, the list
is kept.

**Upgrades.** Data that an earlier build saved still opens, and callers keep their subsets. But an instance
that was saved at the broadcast address isn't restored. Going back may not work, since an earlier build
can refuse data that this one has saved.

## For operators
| Request | Reply |
|-|-|
| `SERVICES tag [after]` | A page of `service listed quiet`: its number of instances, and how many have been silent for 5 seconds |
| `LIST tag service [after]` | A page of `address started zone capacity silence`, for each listed instance, offered or not. Silence is in whole seconds, rounded down |
| `ZONES tag [after]` | A page of `zone sent`, for each closed zone |
| `CLOSE tag zone sent`, `OPEN tag zone sent` | `OK tag`, once it's on disk. It takes effect at once, for all services |
| `GONE tag service sent` | `OK tag n` at once, where n is how many instances it dropped |

| `ERR tag …` | Means |
|-|-|
| `forbidden` | The sender isn't an operator. This comes before any other refusal |
| `malformed` | A field is missing, extra or out of range, or has a byte that isn't printable ASCII |
| `clock` | `sent` is over an hour from the directory's time, or for `GONE`, over 5 seconds. This comes before the rest |
| `outdated` | The zone has had a `CLOSE` or an `OPEN` with a later `sent`. `CLOSE` wins a tie, and a repeat gets `OK` |
| `full` | 1,000 other zones are remembered, closed or opened |
| `unsaved` | The `CLOSE` or `OPEN` has taken effect, but may not outlast a restart. Repeat it |

**Pages.** A page begins `FRESH tag n` or `STALE tag n`, and then `more`, or `end` if it's the last. It
has as many lines as fit 508 bytes, in byte order of their first words. For the next page, give the
last line's first word as `after`. That needn't still be listed, and an address may have any spelling.
These requests wait in the lookups' line, and change nothing.

**Closed zones.** Lookups treat a closed zone's instances, newcomers too, as having capacity 0, whether
fresh or stale. But a service that would then have nothing to offer is answered as if no zone were
closed. The instances still take room, renew, drain and count toward silence. A closing never expires.
An opened zone is remembered for 12 hours, so an `OPEN` counts even if it overtakes its `CLOSE`. Limits
says how a closed zone can still shorten a reply that nearly fills its packet.

**`GONE`** drops a service's instances that have been silent for 10 seconds, even while replies are
stale. It's saved like any drop for silence, and a heartbeat lists them again. The usual rules then
decide, from what's left, whether replies are stale.

### A failing zone
This example and the next use the server, `ask` and `now` from above. They need three instances that keep
sending heartbeats, so start those first. They end when you stop the server.

    keep_up() { local started=$(now); while ask UP h $1 $2 $started $(now) $3 100; do sleep 2; done; }
    keep_up search 10.0.0.2:80 east &>/dev/null &
    keep_up search 10.0.1.2:80 west &>/dev/null &
    keep_up search 10.0.1.3:80 west &>/dev/null &
    third=$!
    sleep 8

Suppose that the instance in `east` is still heard, but its callers get errors. See what's left elsewhere,
and close the zone. Repeat a `CLOSE` until it gets `OK`.

    ask LIST a search                   # FRESH a 3 end, and the three instances
    ask CLOSE b east $(now)             # OK b
    ask ZONES c                         # FRESH c 1 end, and east
    ask FIND d search web-1 east 100    # FRESH d 2, and the western instances

Only the callers that were offered an instance in `east` move. Check first that the other zones can
take them, since they're sent there however little capacity is left. A service that only runs in `east`
is still offered there.

Once the zone is mended, open it with a later `sent` than `ZONES` shows. Our `now` only changes once a
second, so wait for that.

    sleep 1
    ask OPEN e east $(now)              # OK e
    ask FIND f search web-1 east 100    # FRESH f 1, and the eastern instance

### A real loss
Suppose that five instances of `batch` end without draining, and that one of `search` dies too.

    for n in 1 2 3 4 5; do ask UP a batch 10.0.2.$n:80 $(now) $(now) east 100; done    # OK a, five times
    kill $third
    sleep 12

Replies have turned `STALE`, and callers are being sent to dead instances. See who's silent.

    ask SERVICES b                      # STALE b 2 end, batch 5 5 and search 3 1
    ask LIST c batch                    # STALE c 5 end, and each has been silent for over 10 seconds

Most instances are quiet, so the directory doubts its network, and keeps even the dead one of `search`.
Find out some other way that the batch has really ended. If it's only cut off, `GONE` leaves its callers
with nothing until it's heard again. Once you're sure, drop it.

    ask GONE d batch $(now)             # OK d 5
    sleep 7
    ask SERVICES e                      # FRESH e 1 end, and search 2 0

Most of what's left is heard, so the doubt has ended, and every service's silent instances are dropped.

## Limits
- **Taking turns can overload a small instance.** Capacities of 4 to 1 gave loads of 2.5 to 1 with 16
  places among 30 instances, and 1 to 1 when a reply had every instance. In a low zone, a lone instance
  with 0.03% of the capacity got 20% of the work.
- **Heartbeats need spreading out.** With 50,000 in step, hundreds of live instances were dropped. None
  were when the heartbeats were spread.
- **Heavy packet loss can go unnoticed.** With 70% of packets lost, replies stayed `FRESH` with as few as
  156 of 200 instances.
- **One packet may not hold all the places.** A reply has at most 508 bytes, and 46 of them are kept
  for a heading with the longest tag, or 45 with under ten lines. So five lines always fit, and 16 do if
  they average 28 bytes, as `10.0.12.34:8080 east-1 1000` does with its newline. Otherwise the caller
  gets the answer for the most places that fit, whatever its tag, and the reply doesn't say so. Shorter
  zone names make room. A reply also stops where a closed zone's first instance would have come and
  wouldn't have fitted, since closing a zone mustn't move a caller that wasn't offered it.
- **An `OPEN` can't undo a `CLOSE` from the far future.** It needs a later `sent`, which is refused
  until the directory's time is within an hour of it. So a zone that was closed while the directory's
  clock and the operator's were both a day ahead stays closed for 23 hours after they're put right.
- **An `OPEN` from the future blocks a `CLOSE`.** One with the time now gets `outdated`, and `ZONES`
  doesn't show the `OPEN`'s date.
- **A disk fault that lasts until the stop counts as downtime.** So after one of over an hour, even a
  quick restart discards the list.
- **A data file that's cut short after a crash can lose confirmed drains,** and the server may still start.
- **Repeated silences.** Dead instances stay listed, marked stale, for as long as the survivors keep
  falling silent together less than 10 minutes apart.
- **Instances' clocks mustn't go back.** One whose clock steps back by about 10 seconds or more can be
  dropped until its next heartbeat. One whose `started` is before its drained predecessor's is
  refused until it takes a later one.
- **A successor needs the right time.** If its `started` is before its crashed predecessor's, and its own
  clock is over 5 seconds from the directory's, it gets `outdated` until the predecessor is dropped. On a
  stale list that may be never, and callers get the dead one's zone and capacity. Put the clock right,
  or drop the predecessor with `GONE`.
- **A refused drain protects nobody.** After `clock` or `full`, a late heartbeat can list the instance
  once the cause has passed, or by taking a silent predecessor's place. That lasts until the drain is
  repeated or the instance falls silent.
- **Drains can outstay their 12 hours.** Those start again at each restart, and a drain whose removal
  hasn't been saved by then comes back. Drains take room, so near 600,000 they can shut
  instances out.
- **Callers share one line of lookups.** One that floods it costs the others their replies.
  With tens of thousands of services, an operator who pages through them slows the others too.

## Memory and speed
These were measured by hand, and no test checks them. At the limits, the server uses about 250 MB and
starts in about 2 seconds. A lookup among 10,000 instances takes under 1 ms, or about 1 ms with 16 places
and 1,000 zones closed. A page of 100,000 services takes 10 to 30 ms, and a `GONE` that drops 10,000
instances takes about 25 ms.

Drains that have come due are forgotten 10,000 a minute, so 500,000 of them take 50 minutes. With 100,000
instances and the longest names, memory then peaks at 230 to 245 MB. A lookup waits up to about 25 ms,
and a drain's `OK` up to 40 ms. If the disk is out for all of that time, the removals wait in memory. That
reaches about 290 MB if writes fail, and 435 MB for a moment when a hung disk comes back. To measure
this, the server's uptime was made to skip the 12 hours.

## What's proved
A rule that's proved holds for every input, while one that's tested has only been tried on some. In
short, it's proved that an instance isn't offered while its drain is remembered, that the same lookup gets
the same subset from the same instances and closed zones, that no instance appears twice in a reply, and
that every reply fits one packet. What reaches the disk is only tested. The exact rules and their
conditions follow. `stet prove` checks the proofs, and `stet test --scripts` runs the tests.

The proofs take the clock's word for the time, and the standard library's for which IP address and port
a text names. Unless a rule mentions a restart, it's about one run of the process. A *check* is the
directory's look for silent instances. That it makes one each second is only tested.

**Drains** (src/directory.stet, src/directory_runs.stet)
- While an accepted drain is remembered, its service only offers that address for an instance that
  started later. A listed instance's drain is always accepted. A drain is only forgotten 12 hours after
  its instance's last drain or heartbeat.
- A heartbeat that an instance sent before its accepted drain is refused however late it comes, even
  once the drain is forgotten. That's if the instance's clock was at most an hour ahead, and the
  directory's has lost less than ten hours since.

**Silence** (the same files)
- A heartbeat is accepted exactly when none of `drained`, `outdated`, `clock` and `full` applies.
  Only an instance's own accepted heartbeat ends its silence.
- Once an instance has been silent for 10 seconds, a heartbeat for its address that's dated within 5
  seconds of now is accepted and listed, unless it's `drained`. If the silent one has been dropped by
  then, it needs room like any newcomer.
- While an instance stays listed, a heartbeat that it or a predecessor sent before its accepted one is
  refused, however long it has been silent. That's if its clock was at most 4 seconds ahead, and the
  directory's has lost at most a second since.
- Once a heartbeat has been accepted, only a check changes whether the list is stale, by the times
  given above. A check that leaves the list fresh drops exactly the instances silent for 10 seconds, so
  no fresh answer then has one, whatever else was heard or refused.
- If everyone falls silent within 5 seconds of each other, no check changes any subset while that
  lasts. Each check from 5 seconds after the last heartbeat marks the list stale.
- Once a check finds that most of those heard in the last 10 seconds have been silent for 5, the list
  stays stale and nobody is dropped for silence, except by a `GONE`. That lasts for 10 minutes, or
  until most of the list is no longer silent.
- A `GONE` is accepted exactly when its `sent` is within 5 seconds. It drops exactly that service's
  instances that have been silent for 10 seconds, and counts them.

**Zones** (the same files, and src/zones.stet)
- A `CLOSE` or an `OPEN` is accepted exactly when none of `clock`, `outdated` and `full` applies, and
  changes nothing but its own zone. Only an opening is ever forgotten, after 12 hours.
- From an accepted closing until an `OPEN` with a later `sent`, no caller is offered that zone while its
  service lists any capacity in an open one. That holds whatever else arrives, and through any restart
  that gets the closings and openings back, even if it loses the list.
- A closing leaves no caller with nothing, and changes no answer that had none of the zone's instances.

**Pages** (the same files, src/paging.stet and src/protocol.stet)
- Following `LIST` from its first page to `end` shows each instance that stays listed exactly once,
  however the rest of the list changes. Each line has what the directory holds for that instance.
- A page has as many of its lines as fit, and at least one if there are any. Which lines `SERVICES` and
  `ZONES` have, and their numbers, is only tested.

**Restarts** (the same files, and src/saved.stet)
- These all count as changes to save: an instance's arrival or drop, a new `started`, zone or capacity,
  and a drain that's made or forgotten. A heartbeat with nothing new doesn't.
- If all of those and the closings and openings were saved, a restart gives each caller the same subset.
  But `sent` isn't saved for a heartbeat, so a late one can then bring back an earlier zone or capacity.
- A drained instance isn't in the list to be saved, even once its drain is forgotten, unless a heartbeat
  from it is accepted again.
- After a start, no answer is fresh for 5 seconds, nor until a heartbeat has been accepted. For 10
  minutes none is fresh for as long as most of the listed instances haven't been heard since the start.
- A list that was last saved up to 61 minutes ago, or in the future, doesn't count as too old. One that
  was last saved 62 minutes ago or more does.

Saving itself is only tested: that each change, closing, opening and date reaches the disk, that a failed
save is tried again, and that a start reads it all back. It's also only tested that a start leaves out a
list that's too old, and any instance at the broadcast address.

**Subsets** (src/subset.stet, src/subset_lemmas.stet)
- The same lookup gets the same subset from the same instances and closed zones, in whatever order they
  came. A heartbeat that repeats its zone and capacity changes no subset.
- No address appears twice in a subset, and each is listed for that service and has capacity.
- A caller is offered another zone exactly when its own has less than enough and another has some
  capacity. As many places spill as is said above, if there are instances for them. Nearby
  instances come first, and fill as many of the other places as they can. Here a closed zone has no
  capacity, unless the service has none in an open one.
- A reply that's cut for size is the whole answer for fewer places, and never for fewer than five. With
  no zone closed, it's only cut if it wouldn't fit one packet with the longest tag. Even an uncut reply
  has fewer instances than places if the caller's zone has too few to fill its share.
- Asking for more places never takes away an instance, even if a packet can't hold them all.

**Datagrams** (src/instance.stet, src/protocol.stet)
- A datagram is read as a request exactly when its first two words are a command and a valid tag,
  whatever bytes follow. That one with a stray byte gets its refusal is only tested.
- Two spellings of an accepted address count as one exactly when they name the same IP address and
  port. `UP` and `DRAIN` are both read that way, and an address is shown as RFC 5952 has it.
- A lookup's reply has the answer's freshness and its instances, one to a line and in order. No
  reply is over 508 bytes.
- None of the rules above panics, and nor does reading or writing a datagram.

**The server** (src/server.stet, src/save_loop.stet)
- A drain, a `CLOSE` or an `OPEN` never gets `OK` as it's received, but only after a save has succeeded.
  That this save included it is only tested.
- The code that reads and answers datagrams uses no files. That the store can't hold it up is only
  tested.
- A check that's due is made before a heartbeat, a drain or a `GONE` is handled.
- No request but `UP`, `DRAIN` and `FIND` is carried out for a sender outside the operators' networks.
  That it gets `forbidden` is only tested.

## What's only tested
A *scene* is a test that runs the real `main` on a simulated network, disk and clock. The scenes are in
src/scenes/ and src/main.tests. The scripts in test/ run the real build on real sockets.

**Requests.** Tests check which addresses are accepted, that a request's other fields are read correctly,
and which reason a refusal gives. A plain model (src/model.tests) predicts whole replies across zones,
services, limits, restarts and long silences, and the directory has to agree with it.

**Subsets.** The tests in src/subset.tests fix which instances a named caller gets, so that an upgrade
moves nobody, and check that callers are spread evenly. They also check that a closed zone only shortens a
reply where the closing would otherwise have moved a caller that wasn't offered it. A scene checks that
a `FIND` with no `places` gets the answer for five.

**The server.** Scenes check that it looks for silence each second and before lookups, ignores networks
that aren't allowed, and exits with the right codes. Scripts check that a long pause of the process counts
as a mass silence (test/pause.py), and that announcements get through a flood of lookups (test/flood.py).

**Saving.** Scenes check that confirmed drains, confirmed closings and the list outlast SIGTERM, crashes,
power failures and disk faults, and that saving catches up afterward. They check that a `GONE` is saved,
and that a repeated heartbeat writes nothing. They also check that a list that's too old goes for good,
while the drains and closings stay, and that an instance at the broadcast address isn't restored. A script
checks that heartbeats and lookups are answered while the disk hangs (test/hung_disk.py, which is skipped
without strace).

**Size.** Scripts fill the real build up to each limit (test/limits.py). At those sizes they restart it
(test/restart.py), send an operator's requests (test/operators.py), and give 100,000 instances a successor
each (test/successors.py). Another sends the largest datagrams of stray bytes (test/stray_bytes.py).
Tests check that a restart leaves room for the instances that were listed (src/comparison.tests), and that
forgetting drains, or a check, only takes memory for what it removes (src/directory.tests).
