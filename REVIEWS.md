# Reviews

## 2027-01-07, at 8675620
One small bug, and six things for the owner to decide.

### Bug: a request with a byte that isn't UTF-8 gets no reply
- **Input:** `FIND t batch caf\xe9 east 100`, where `\xe9` is one byte, as a Latin-1 client writes `é`.
  The same goes for `FIND t batch web-1 east 100 \xbd`, an `UP` with the zone `z\xfcrich`, a `DRAIN` and
  a `CLOSE`.
- **Right answer:** `ERR t malformed`, or `ERR t forbidden` for a `CLOSE` from someone who isn't an
  operator. Each begins with a command and a valid tag, and so is none of the datagrams that NOTES.md
  says get no reply. The ticket also says that anything else in the place of `places` is `malformed`.
- **What it did:** sent nothing, though the same names in UTF-8 get those errors. README.md says to
  repeat a request that gets no reply, so such a client repeats forever and is never told why.

### For the owner to decide
I saw each of these. README.md didn't give the first four.
1. **Capacity counts for less as `places` nears the number of instances.** README.md says not to weight
   by capacity again, and also tells gateways to ask for 16. With half the instances at 400 and half at
   100, over 5,000 callers, taking turns gave the loads below. So small instances can be overloaded.

   | Instances in the zone | 30 | 30 | 16 | 10 | 4 |
   |-|-|-|-|-|-|
   | `places` | 5 | 16 | 16 | 5 | 5 |
   | Load, large to small | 3.6 to 1 | 2.6 to 1 | 1 to 1 | 2.7 to 1 | 1 to 1 |

2. **After a restart, a late heartbeat can undo a newer one.** An instance sent capacity 100 and then 0.
   A copy of the first got `outdated` before a SIGTERM and `OK` after it, and the instance was offered
   again. That lasts until its next heartbeat. An earlier ticket said that `sent` needn't be kept.
3. **An `OPEN` from the future blocks a `CLOSE`.** After an `OPEN` dated 50 minutes ahead, a `CLOSE` with
   the time now got `outdated`, and `ZONES` doesn't show the `sent` to beat.
4. **A data file that's cut short after a crash loses confirmed drains.** With `state.1` cut to half its
   contents after a SIGKILL, the server started with none of its ten drains, and only logged that it had
   removed an incomplete line. After a SIGTERM, the same cut exits with 4.
5. **A reply doesn't say that it was cut** (the open question in NOTES.md). Asking for 16 of 30 gave 12
   with the zone `europe-west-1a`, and 7 with full IPv6 addresses. One long line in a closed zone cost a
   tenth of the callers one or two places that would have fitted.
6. **The limits that the owner has settled** are as README.md says:
   - One caller's flood left another with replies to 19 of 60 lookups. No instance was dropped.
   - With 600,000 drains remembered, a new instance got `full`, also after a restart.
   - A heartbeat listed an instance whose drain had just been refused for `clock`.
   - An instance whose clock went back 30 seconds was dropped until its next heartbeat, and one that
     started before its drained predecessor's `started` got `drained`.
   - A gap of 7 seconds in the survivors' heartbeats kept dead instances on offer past the ten minutes.
   - After a `CLOSE` dated 58 minutes ahead, an `OPEN` with the time now got `outdated`.

### What else I tried, on the real build
- Lookups from each of the ticket's cases, and 27,000 more against a model of my own, with 2 to 16
  places, lines of many lengths and zones closed. All agreed.
- Odd numbers, spacing and addresses, datagrams of 508 and 509 bytes, bad options, and a sender who isn't
  allowed or isn't an operator.
- A total and a partial outage, each for over ten minutes.
- 100,000 instances heard every 2 seconds: while an operator paged through up to 100,000 services, under
  a flood of lookups with 1,000 zones closed, and with every capacity changing at each heartbeat, up to a
  SIGTERM or a SIGKILL.
- Failed writes and syncs, a SIGTERM with 100,000 changes waiting for a slow disk, each data file cut,
  changed or removed, the folder removed or replaced in use, and a second server on data reached by a link.

I didn't try what needs the clock set or hours to pass: a list that's too old, or forgetting after 12 hours.
