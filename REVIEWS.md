# Reviews

## 2027-01-07, at 8675620
One small bug, and six things for the owner to decide.

### Bug: a request with a byte that isn't UTF-8 gets no reply
- **Input:** `FIND t batch caf\xe9 east 100`, where `\xe9` is one byte, as a Latin-1 client writes `é`.
  The same goes for `FIND t batch web-1 east 100 \xbd`, an `UP` with the zone `z\xfcrich`, a `DRAIN` and
  a `CLOSE`.
- **Right answer:** `ERR t malformed`, or `ERR t forbidden` for a `CLOSE` from someone who isn't an
  operator. Each begins with a command and a valid tag, and so is none of the datagrams that NOTES.md
  says get no reply. The ticket also says that anything else in the place of `places` is `malformed`.
- **What it did:** sent nothing, though the same names in UTF-8 get those errors. README.md says to
  repeat a request that gets no reply, so such a client repeats forever and is never told why.

### For the owner to decide
I saw each of these. README.md didn't give the first four.
1. **Capacity counts for less as `places` nears the number of instances.** README.md says not to weight
   by capacity again, and also tells gateways to ask for 16. With half the instances at 400 and half at
   100, over 5,000 callers, taking turns gave the loads below. So small instances can be overloaded.

   | Instances in the zone | 30 | 30 | 16 | 10 | 4 |
   |-|-|-|-|-|-|
   | `places` | 5 | 16 | 16 | 5 | 5 |
   | Load, large to small | 3.6 to 1 | 2.6 to 1 | 1 to 1 | 2.7 to 1 | 1 to 1 |

2. **After a restart, a late heartbeat can undo a newer one.** An instance sent capacity 100 and then 0.
   A copy of the first got `outdated` before a SIGTERM and `OK` after it, and the instance was offered
   again. That lasts until its next heartbeat. An earlier ticket said that `sent` needn't be kept.
3. **An `OPEN` from the future blocks a `CLOSE`.** After an `OPEN` dated 50 minutes ahead, a `CLOSE` with
   the time now got `outdated`, and `ZONES` doesn't show the `sent` to beat.
4. **A data file that's cut short after a crash loses confirmed drains.** With `state.1` cut to half its
   contents after a SIGKILL, the server started with none of its ten drains, and only logged that it had
   removed an incomplete line. After a SIGTERM, the same cut exits with 4.
5. **A reply doesn't say that it was cut** (the open question in NOTES.md). Asking for 16 of 30 gave 12
   with the zone `europe-west-1a`, and 7 with full IPv6 addresses. One long line in a closed zone cost a
   tenth of the callers one or two places that would have fitted.
6. **The limits that the owner has settled** are as README.md says:
   - One caller's flood left another with replies to 19 of 60 lookups. No instance was dropped.
   - With 600,000 drains remembered, a new instance got `full`, also after a restart.
   - A heartbeat listed an instance whose drain had just been refused for `clock`.
   - An instance whose clock went back 30 seconds was dropped until its next heartbeat, and one that
     started before its drained predecessor's `started` got `drained`.
   - A gap of 7 seconds in the survivors' heartbeats kept dead instances on offer past the ten minutes.
   - After a `CLOSE` dated 58 minutes ahead, an `OPEN` with the time now got `outdated`.

### What else I tried, on the real build
- Lookups from each of the ticket's cases, and 27,000 more against a model of my own, with 2 to 16
  places, lines of many lengths and zones closed. All agreed.
- Odd numbers, spacing and addresses, datagrams of 508 and 509 bytes, bad options, and a sender who isn't
  allowed or isn't an operator.
- A total and a partial outage, each for over ten minutes.
- 100,000 instances heard every 2 seconds: while an operator paged through up to 100,000 services, under
  a flood of lookups with 1,000 zones closed, and with every capacity changing at each heartbeat, up to a
  SIGTERM or a SIGKILL.
- Failed writes and syncs, a SIGTERM with 100,000 changes waiting for a slow disk, each data file cut,
  changed or removed, the folder removed or replaced in use, and a second server on data reached by a link.

I didn't try what needs the clock set or hours to pass: a list that's too old, or forgetting after 12 hours.

## 2027-01-07, at 191b1f9
A second review, of what the first left out. No new bug, and seven more things for the owner to decide.
The code hasn't changed, so the bug above is still open.

### For the owner to decide
I saw each of these on the real build. README.md doesn't warn of 2, 4, 6 or 7, and gives the others
only in part.
1. **A low zone can overload one small instance,** since places are shared out by number, and not by
   capacity. These are shares of the work of 2,000 callers in `east`, who take turns as README.md says.
   Thirty instances have 100 each, and one more is alone in the other zone.

   | The lone instance | `enough` | `places` | Its share of the capacity | Its share of the work |
   |-|-|-|-|-|
   | `east`, with 1 | 1,000 | 2, 5, 16 | 0.03% | 50%, 20%, 6% |
   | `west`, with 1 | 3,000 | 5 | 0.03% | 0 |
   | `west`, with 1 | 3,001 | 5 | 0.03% | 20% |

   So an instance that warms up at a low capacity can get a fifth of a zone's work. And a lone instance
   in `east` with 99 of the 100 needed sent half of the work to `west`, with 2, 5 or 16 places.
2. **Heartbeats that come in step get live instances dropped, and replies say `FRESH`.** One sender
   announced its instances back to back, every 2 seconds. With 2,000 none was missing. With 10,000, up
   to 150 were, and with 50,000, up to 4,400. README.md doesn't say to spread heartbeats out.
3. **A disk fault of over an hour costs the list at the next restart, however quick that is.** Writes
   failed for 70 minutes, while lookups gave five instances. SIGTERM then exited with 0, and a start
   straight afterward gave `STALE t 0`. NOTES.md has this rule, but README.md only says that restarts
   assume a working disk. An operator may well restart the server after mending its disk.
4. **Forgetting many drains takes about 450 MB,** where README.md says about 250 MB at the limits. I
   restarted with 100,000 instances and 500,000 drains, all with the longest names. Twelve hours later,
   memory rose from 205 MB to 445 MB once a minute, and each time a lookup waited 0.3 seconds. The
   rises shrank as the drains went, over 50 minutes. A container sized by README.md would be too small.
5. **A crashed instance whose clock was ahead shuts out its successor for as long as the list is
   stale.** A directory's only instance was 2 minutes ahead, and died without draining. Its successor,
   with the right time, still got `outdated` four hours later, and the dead one's zone and capacity were
   still offered. README.md only gives this limit for a predecessor that drained.
6. **Heavy packet loss isn't taken for a bad network.** With 70% of the heartbeats of 200 live instances
   lost at random, every reply for 90 seconds was `FRESH`, with as few as 159 listed. With 50% lost that
   was 188. With 80% or 90% lost, replies turned `STALE` and all 200 were kept.
7. **A second `--allow` replaces the first, with no warning.** After
   `--allow 127.0.0.0/8 --allow 10.0.0.0/8`, this machine got no replies.

### What held, on the real build
To let hours pass, here and in 3 to 5 above, I moved the clocks that the server's own process reads.
- Downtimes from minus 2 hours to 400 days, on both sides of the 61 minutes, and a list that was too old
  at the full limits. A discarded list stayed gone when the clock went back, and drains and zones stayed.
- Forgetting one drain or 500,000 after 12 hours, also with `STET_MEMORY` as low as 320M.
- 257 days of arrivals, drains and closings, with 269 stops and kills, against a record of my own. No
  drained instance came back, no closing was lost, and neither memory nor the data folder kept growing.
- Data from each of the last three tickets' builds, after a stop and a kill, and going back to them.
  With the two that save a list, 3,000 lookups gave the same answers after the upgrade.
- Nine kinds of disk fault under a stream of drains, such as a read-only disk, a quota, failed reads and
  faults that come and go during a rewrite of the log. Each confirmed drain was kept, and saving caught up.
- SIGTERM and SIGINT in the middle of a start, one processor, 64 open files, IPv6 loopback, a clock in
  1970, and a data folder that has other files or another server's folder in it.
- 300,000 requests with fields added, removed or swapped at random, each of which got a reply. Also an
  empty datagram, one of 65,507 bytes, and 20 odd addresses.

I didn't try a server that listens on every interface, or a real container's memory limit.
