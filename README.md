# Tablets Between Access Points

When a whole class opens a lesson, its tablets crowd onto one wireless access point while the one next
door sits idle. This program simulates points that solve that by handing tablets to one another. You
describe a school and what goes wrong in it, and it reports how well each tablet was served, each
handover, and each point's load.

## Running it

From the project's folder, build the program and run a scenario in which a class crowds onto one point:

    stet build
    tmp/main examples/lesson.json

The report begins like this:

    11 tablets and 2 points for 20 s, with seed 1.
    Packets delivered: 69646 of 69663 (99.9%).
    Handovers: 5 moved; 1 refused.

Further down, it lists the handovers. These are the first three:

       Time  Tablet    From    Invited to  dBm   Busier load  Outcome  Joined  Took  Forwarded
    1.104 s  old       room-1  room-2      -72  126% -> 107%  refused  -          -          -
    1.204 s  back-1    room-1  room-2      -70  126% -> 112%  moved    room-2  2 ms         24
    1.304 s  back-2    room-1  room-2      -70   112% -> 99%  moved    room-2  2 ms         33

Add `--no-invitations` to leave the tablets where they are, and only 83.5% is delivered. For a day with
losses, a reboot and failed moves, run `tmp/main examples/bad-day.json --seed 2`. The seed chooses the
network's faults, in place of the scenario's own.

With no file, the scenario is read from standard input. The exit code is 1 for an invalid scenario,
2 for a wrong option or an unreadable file, and 3 if the report couldn't be written.

## Reading the report

- *Airtime* is time on the radio. A distant tablet needs more of it for the same data.
- A point's *load* is its estimate of the airtime that its tablets ask for, so it can pass 100%.
  *Airtime used* is what was really spent, with retries.
- A channel's load is the sum of its points', with each tablet counted once. *Busier load* is that of
  the busier of the two channels, before and after a move.
- *Served* is the share of the packets due that had reached the lesson by the end, when a few are
  usually still on their way.
- POINTS and LOAD OVER TIME give each point's own figures. If the scenario lists channels, CHANNELS
  gives theirs, and a peak load there is the highest at any one moment.

## Writing a scenario

A scenario is a JSON file. In this one, twelve tablets crowd onto point a, and point b reboots.

```json
{
  "seconds": 10,
  "points": ["a", "b"],
  "tablets": [{"name": "row", "count": 12, "demand_kbps": 4000, "signals_dbm": {"a": -55, "b": -68}}],
  "network": {"radio_loss_percent": 5},
  "events": [{"type": "reboot", "at_ms": 4000, "point": "b", "for_ms": 2000}]
}
```

| Field | Meaning |
|-|-|
| `seconds` | The length of the run, up to a day |
| `seed` | Chooses the network's faults (default 1) |
| `points` | The points' names |
| `channels[].name`, `points` | Points that share a radio channel, as in `[{"name": "1-east", "points": ["a", "b"]}]`. A name can't be blank or repeated. A channel needs a point, and no point may be listed twice |
| `tablets[].name`, `count` | With a `count`, up to 10,000, it's a group: `row-1`, `row-2` and so on |
| `tablets[].demand_kbps` | The lesson's steady rate, up to 1,000,000 |
| `tablets[].signals_dbm` | The signal from each point. One that's left out, or below -82, is out of range |
| `tablets[].when_invited` | `accepts` (the default), `refuses` or `ignores` |
| `tablets[].unheard_by` | Points that the tablet hears, but that can't hear it. A move there fails |
| `tablets[].opens_at_ms`, `closes_at_ms` | When the lesson runs (default from 1000 to the end) |
| `network` | `radio_loss_percent`, `wire_loss_percent`, `wire_repeat_percent`, `wire_jitter_ms` (all default 0) and `wire_delay_ms` (2). A delay or a jitter is at most 10,000 |
| `events[]` of `type` `reboot` or `unplug` | At `at_ms`, `point` goes down, or loses its wire, for `for_ms` |
| `events[]` of `type` `walk` | At `at_ms`, `tablet` (or a group) gets new `signals_dbm` and `unheard_by` |

Points on one channel share the airtime of one point, even with `--no-invitations`. A point that isn't
listed has a channel to itself. Give rooms that are out of earshot different channel names.

## How a handover works

A tablet may be invited to another point when all of these hold:

- Its lesson is running, and its signal at the new point is *adequate*, which means -75 dBm or better.
- The load of the busier channel would fall. Within one channel, that means it would need less airtime.
- If it changes channels, the new one would end up at 100% or less.
- Its channel is over 50%, and a new one would end up at least 2 percentage points below that load.
  This isn't needed for a *weak* tablet, which is one whose signal at its own point isn't adequate.

The points, the tablets and the lesson server share nothing but messages (src/protocol.stet), except
that the points of a channel overhear one another (src/overhearing.stet) and take turns to make moves
(src/turns.stet). A move has five steps:

1. A point picks the move that helps most, and offers the tablet to that neighbor (src/steering.stet,
   src/plan.stet).
2. The neighbor checks the offer against its channel's load, and reserves the airtime
   (src/reservations.stet).
3. The point invites the tablet, and goes on serving it. If the tablet refuses or says nothing, the
   point remembers that, and tries another (src/setbacks.stet).
4. The tablet greets the neighbor, and goes back if there's no welcome (src/tablet.stet).
5. The old point forwards the tablet's queue (src/point.stet), and the server sends again whatever was
   lost (src/server.stet).

A tablet that loses its point searches for the strongest one by itself. NOTES.md has the finer rules.

## Limits

- **Two classes that swap rooms can both be left on weak signals,** because moves are judged one at a
  time. With 30 tablets each at 500 kbit/s and -81 dBm, both points go to 243%, and 45% of a minute is
  delivered. Both could be at 36%, but the first move would take one to 244%.
- **A search can miss the best point.** A tablet chooses 250 ms after it starts to hear points again, so
  it may miss one that returns later, and it takes a distant one that stayed up. It then stays there
  unless it's invited. On a radio that loses most of its frames, reconnecting is slow.
- **A second power cut, just as the tablets choose, can send a class to the wrong room.** That happens if
  the power returns at 7.000 s, and is out again from 7.240 s to 7.540 s.
- **Retries aren't counted in a load,** so guests can put a neighbor's own tablets behind. At 10% radio
  loss, invitations cut one neighbor's own class from 99.9% to 81%.
- **A wire that loses messages caps a fast tablet,** even with airtime to spare. One that loses 5% holds a
  lone tablet at 40,000 kbit/s to about 54% of its lesson.
- **A wire that takes over 100 ms each way allows no invitations,** as a neighbor's reply has to be back
  within 200 ms. With jitter, only the offers that happen to be that quick go ahead. Such a wire also
  caps each tablet, at about 39 Mbit/s for 150 ms, 30 for 200 ms, 12 for 500 ms and 6 for 1 s. The best
  signal carries 42.
- **A slow wire takes a lot of memory to simulate,** and nothing limits that. One class for two minutes
  on a 10 s wire takes 0.5 GB, or 2 GB with 10 s of jitter and 100% repeats. Ten thousand tablets that are
  far behind take 0.7 GB on the default wire, and 3.2 GB at 100 ms.
- **A large school takes a while.** A minute of 1,500 tablets and 100 points runs in about 10 seconds.

## What's proved, and what's only tested

`stet prove` proves these for every input:

- **Every invitation meets the four conditions above, going by what its point has heard,** and the
  neighbor has agreed to the move. A neighbor only agrees to another channel's tablet if it fits beside
  those that it holds room for. It's only tested that points hear the truth, are on their listed channels,
  invite the tablet that they offered, hold room for long enough and do make the moves that would help.
- **A tablet's inbox gives out its packets in order,** with none repeated or skipped. That the lesson gets them
  in that order is checked on every delivery, as the program runs.
- **A refusal doesn't disconnect a tablet.** The invitation changes nothing in it, and its answer
  changes none of its point's connections or queues. That it's then left alone is only tested.
- **A channel's packets are paid for out of 1 ms of airtime a tick.** It's only tested that it ticks once a
  millisecond, sends no other packets, charges the right time for each signal and shares airtime fairly.
- **A search picks a point that it has just heard,** and the strongest unless it remembers a failed try.
  When a tablet searches, and what it tries next, is only tested.
- **A tablet's mean and worst delays are right for the deliveries that were recorded.** Recording and
  printing them is only tested.

The rest is only tested, by `stet test --thorough --scripts`. In generated schools with reboots,
unplugged wires, walks and bad networks, every tablet has one point and its whole lesson once the trouble
is over, and the report agrees with a log of the run. Separate models check the moves and each tablet's
share of the airtime. The files in src/cases/ hold whole runs with their exact answers, and src/main.tests
says what each one shows.
