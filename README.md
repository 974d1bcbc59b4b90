# Nearby Service Directory
A UDP server that tells a program where to find a service. Instances announce themselves in repeated
datagrams, and each lookup gets a steady subset of up to five, from the caller's zone if that has
enough capacity. If most instances fall silent together, it serves the last known list, marked stale.

## Running it
    stet build
    tmp/main --listen 127.0.0.1:7400 --data data

Then, in bash:

    ask() { exec 3<>/dev/udp/127.0.0.1/7400; echo "$*" >&3; timeout 1 dd bs=512 count=1 status=none <&3; }
    now=$(date +%s)000
    ask UP a search 10.0.0.1:80 $now $now east 60     # OK a
    ask UP b search 10.0.1.1:80 $now $now west 100    # OK b
    ask FIND c search web-1 east 50                   # FRESH c 1, and the eastern instance
    ask FIND d search web-1 east 100                  # FRESH d 2, as 60 isn't enough
    ask DRAIN e search 10.0.0.1:80 $now               # OK e
    ask UP f search 10.0.0.1:80 $now $now east 60     # ERR f drained

Replies say `STALE` in the server's first 5 seconds, and once these instances have been silent for 5.

**There's no sign-in,** so any sender that's allowed can announce or drain any instance. By default
that's this machine and the private networks, and `--allow 10.1.0.0/16,fd00::/8` replaces those.
`--data` is the folder where drains are saved.

## The protocol
A request is one datagram of words, and so is its reply. Repeat a request that gets no reply.

| Request | Reply |
|-|-|
| `UP tag service address started sent zone capacity` | `OK tag`. Send this every 2 seconds |
| `DRAIN tag service address started` | `OK tag`, once it's on disk. Stop sending `UP`, and repeat this until then |
| `FIND tag service caller zone enough` | `FRESH tag n` or `STALE tag n`, and n lines of `address zone capacity` |

- `tag` (up to 36 characters) is yours to choose. `service` and `caller` (up to 128) and `zone` (up
  to 32) are names. All are printable ASCII with no spaces, and case matters.
- `address` is an IP address and a port, such as `10.0.0.1:80` or `[fd00::1]:80`.
- `started` is when the instance started, and `sent` is the time now, both in milliseconds since
  1970. An instance keeps its `started` for life, and the next one at its address has a later one.
- `capacity` is from 0 to 1,000,000, in any unit that a service agrees on. An instance with more is
  offered to more callers, and one with 0 isn't offered.
- `enough` is from 1 to 10^12. If the service has less capacity than that in the caller's zone, the
  missing share of the five places, rounded up, goes to other zones. Nearby instances come first,
  and keep at least one place.

| `ERR tag …` | Means |
|-|-|
| `malformed` | A field is missing, extra or out of range |
| `drained` | This instance has drained, or a later one at its address has |
| `outdated` | A newer heartbeat for this address has already arrived |
| `clock` | `sent` is over an hour from the directory's time, or an unlisted drain's `started` is over an hour ahead |
| `full` | There are 100,000 instances, 10,000 in this service, or 500,000 drains. A listed instance can still renew and drain |
| `unsaved` | The drain has taken effect, but may not outlast a restart |

**Silence.** An instance is dropped after 10 seconds of silence. But while more than half of all
instances have been silent for 5 seconds, and for 5 seconds afterward, nobody is dropped for
silence and replies are `STALE`. That ends early if some instances are heard for 10 minutes.

**Drains.** A drain is remembered until its instance has sent nothing for 12 hours. By then, any
heartbeat from before it is refused for its date, as long as the directory's clock is right.

## What's proved
These are about the functions in src/directory.stet, src/subset.stet and src/protocol.stet.
- While an accepted drain is remembered, its address is only offered for an instance that started
  later. A listed instance's drain is always accepted. A drain is only forgotten 12 hours after it
  was last renewed, and a heartbeat that's dated over an hour ago is never accepted.
- The same instances give a caller the same subset, in whatever order they were listed. A heartbeat
  that repeats its zone and capacity changes no subset.
- No address appears twice in a subset, and each is listed for that service and has capacity.
- A caller is offered another zone exactly when its own has less than enough and another has some
  capacity. A nearby instance comes first if there is one, and a subset is only empty if no instance
  has capacity.
- A check for silence that finds most instances silent marks the list stale and drops nobody, unless
  the doubt has run out. While the list is fresh, it drops exactly those silent for 10 seconds.
- No reply is over 508 bytes. These rules, and the reading and writing of datagrams, never panic.

## What's only tested
- That requests are read and replies worded correctly, and that all spellings of an address count as
  one.
- How long doubt lasts, how many places spill, and how evenly callers are spread.
- The server around the rules: that it checks for silence each second, ignores other networks, and
  keeps a confirmed drain through crashes, power failures and disk faults (src/main.tests).
- The limits, and that announcements get through a flood of lookups (test/run.py). At the limits the
  server uses about 200 MB, and a lookup among 10,000 instances takes about 0.6 ms.
