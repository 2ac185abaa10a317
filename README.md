# Tablets Between Access Points

Simulated wireless access points hand classroom tablets to one another by airtime cost. They forward
buffered packets, recover from failed moves and reboots, and learn which tablets refuse to move. The
report shows each tablet's service, each handover and each point's load. Points may share a radio
channel, and then share its airtime. A tablet on a weak signal is invited to a better point even if
its own is quiet, so long as the busier channel's load would fall.

## Running it

    stet build
    tmp/main examples/lesson.json                    # a class crowds onto one point
    tmp/main examples/lesson.json --no-invitations   # the same class, left where it is
    tmp/main examples/bad-day.json --seed 2          # losses, a reboot, failed moves and a walk

The first delivers 99.9% of the lesson, and the second 83.5%. Here is part of the first report:

    HANDOVERS
       Time  Tablet    From    Invited to  dBm   Busier load  Outcome  Joined  Took  Forwarded
    1.104 s  old       room-1  room-2      -72  126% -> 107%  refused  -          -          -
    1.204 s  back-1    room-1  room-2      -70  126% -> 112%  moved    room-2  2 ms         24
    1.304 s  back-2    room-1  room-2      -70   112% -> 99%  moved    room-2  2 ms         33

*Load* is a point's estimate of the airtime that its tablets ask for, so it can pass 100%. A channel's
is the sum of its points', with each tablet counted once, and *Busier load* gives channels' loads.
*Airtime used* is what was really spent, with retries. *Served* is the share of the packets due
that had reached the lesson by the end, when a few are usually still on their way.

With no file, the scenario is read from standard input. The exit code is 1 for an invalid scenario,
2 for a wrong option or an unreadable file, and 3 if the report couldn't be written. A minute of
1,500 tablets and 100 points takes about 8 seconds, with or without shared channels.

## A scenario

```json
{
  "seconds": 10,
  "points": ["a", "b"],
  "tablets": [{"name": "row", "count": 12, "demand_kbps": 4000, "signals_dbm": {"a": -55, "b": -68}}],
  "network": {"radio_loss_percent": 5},
  "events": [{"type": "reboot", "at_ms": 4000, "point": "b", "for_ms": 2000}]
}
```

| Field | Meaning |
|-|-|
| `seconds` | The length of the run, up to a day |
| `seed` | Chooses the network's faults (default 1) |
| `points` | The points' names |
| `channels[].name`, `points` | Points that share a radio channel, as in `[{"name": "1-east", "points": ["a", "b"]}]`. A name can't be blank or repeated. A channel needs a point, and no point may be listed twice |
| `tablets[].name`, `count` | With a `count`, up to 10,000, it's a group: `row-1`, `row-2` and so on |
| `tablets[].demand_kbps` | The lesson's steady rate, up to 1,000,000 |
| `tablets[].signals_dbm` | The signal from each point. One that's left out, or below -82, is out of range |
| `tablets[].when_invited` | `accepts` (the default), `refuses` or `ignores` |
| `tablets[].unheard_by` | Points that the tablet hears, but that can't hear it. A move there fails |
| `tablets[].opens_at_ms`, `closes_at_ms` | When the lesson runs (default from 1000 to the end) |
| `network` | `radio_loss_percent`, `wire_loss_percent`, `wire_repeat_percent`, `wire_jitter_ms` (all default 0) and `wire_delay_ms` (2). A delay or a jitter is at most 10,000 |
| `events[]` of `type` `reboot` or `unplug` | At `at_ms`, `point` goes down, or loses its wire, for `for_ms` |
| `events[]` of `type` `walk` | At `at_ms`, `tablet` (or a group) gets new `signals_dbm` and `unheard_by` |

A channel has the airtime of one point. Its tablets share that as if one point served them all, each
at its own point's signal, and with `--no-invitations` too. Give rooms that are out of earshot
different channel names. An unlisted point is a channel of one. If any channels are listed, the report
has a CHANNELS section, whose peak load is the highest at any one moment. POINTS and LOAD OVER TIME
give each point's own figures.

Once a point's wire has been out for 1 s, it goes off the air: it sends tablets nothing, not even
beacons, and hears nothing from them. Unplugs that overlap or touch are one outage, and a point that
starts or finishes a reboot without its wire stays off the air. Its tablets lose it and search,
whatever they do with invitations, and with `--no-invitations` too. It's back as soon as it's up and
has its wire. That's no reboot, and the tablets that left don't return just for that, unless
they're now on a weak signal.

A tablet that has lost its point tries those whose beacons it heard in the last 300 ms, strongest first,
and its own counts as untried. If there are none, it starts afresh, and chooses 250 ms after the last
millisecond in which it had none. So if power returns at 7.000 s, it greets the strongest point at 7.250 s.
**A point that returns later than the choice may be missed.** The tablet then stays where it is, unless
it's invited. That also happens if a distant point stays up through the cut, or if the power goes again
just as the tablet chooses. On a radio that loses most of its frames, reconnecting is slow.

Even a weak tablet is only invited if the busier channel's load would fall, and another channel would end
up at 100% or less. Moves are judged one at a time, so two classes that swap rooms can both be left on
weak signals. Take two of 30 tablets at 500 kbit/s, which swap at 5 s and then hear their own points at
-81 dBm. Both points go to 243%, and 45.1% of a minute is delivered. Both could be at 36%, but the first
move would take one to 244%.

On a wire that takes up to 100 ms each way, jitter included, and loses nothing, a tablet gets every
packet that there's airtime for. A slower wire has two limits:
- **It allows no invitations,** as a neighbor's reply has to be back within 200 ms. With jitter, only
  the offers whose round trip happens to be that quick go ahead. Tablets still search for a new point
  when they lose theirs.
- **It caps each tablet's rate,** as at most 1,040 packets may be on their way to one. That's about
  39 Mbit/s at 150 ms, 30 at 200 ms, 12 at 500 ms and 6 at 1 s. The best signal carries 42.

Tablets that are far behind take more time and memory to simulate on a slow wire. 10,000 of them need
0.7 GB on the default wire, and 3.2 GB at 100 ms.

## How a handover works

The points, the tablets and the lesson server share nothing but messages (src/protocol.stet), except
that the points of a channel overhear one another, and take turns to make moves (src/channel.stet).

1. A point picks the move that helps most, and **offers** the tablet to that neighbor
   (src/steering.stet, src/plan.stet). On a channel that's at most half full, it only offers *weak*
   tablets: those whose lesson is running, and whose signal there is below -75 dBm.
2. The neighbor checks the offer against its channel's load, and **reserves** the airtime if that
   leaves it at 100% or less (src/reservations.stet). A move within a channel only has to make the
   tablet cost less, and reserves nothing. The neighbor turns down an offer that would spoil a move that
   it has agreed to, unless the offer is from a channel over 50% and that move isn't.
3. The point **invites** the tablet, and goes on serving it. If the tablet refuses or says nothing,
   the point remembers that, and tries another (src/setbacks.stet).
4. The tablet **greets** the neighbor in a new session, and goes back if there's no welcome
   (src/tablet.stet).
5. The neighbor tells the old point, which **forwards** its queue (src/point.stet). It also tells the
   server, which follows the newest session, and sends again whatever was lost (src/server.stet).

## What's proved, and what's tested

The numbers are those of the rules in NOTES.md.

Proved, for every input:
- **When a tablet may move (1).** The rule allows a move just when all of these hold:
  - The tablet's lesson is running, and its signal at the new point is -75 dBm or better.
  - The busier channel's load would fall. Within one channel, that means the tablet would cost less.
  - If it changes channels, the new one would end up at 100% or less.
  - Unless the tablet is weak, its channel is over 50%, and a new channel would end up at least
    2 percentage points below that load.

  The rule never sends a tablet straight back if nothing else has changed. A move that's allowed only
  because the tablet is weak gives it a stronger signal, at no more cost. That points go on to make
  the moves that are allowed is only tested.
- **Invitations (1).** Every invitation that's sent meets that rule, by what its point has heard:
  - The demand and both signals are the invited tablet's. The new signal is that of the point that
    it's invited to, and is dated less than 300 ms ago. A point takes these from the tablet's hellos,
    unless it already knows the tablet by a newer connection.
  - The old channel's load is the sum of what its tablets cost. A tablet that several of the channel's
    points know counts only where it connected last, and only that point invites it.
  - The neighbor has said yes to the move. If it's on another channel, its load is the one in that reply.
    A reply never understates what the channel's tablets cost.
  - A channel's points never have more than one move under way.

  So the proof is about estimates. These are only tested:
  - What a point hears is true, a tablet never uses one session with two points, and a point drops the
    tablets that have left.
  - The tablet that's invited is the one that was offered, and needs no more room than the offer said.
  - A channel holds each agreement for as long as its tablet may still come, so that points which invite
    tablets at the same time don't overfill it between them.
  - The points are on the channels that the scenario lists.
- **Agreements (1).** A reply counts every other tablet that its channel holds an agreement for, and it
  only says yes to another channel if that load, with the new tablet, is 100% or less. If all of those
  agreements are with channels at 50% or less, an offer from another that's over 50% gets a yes just
  when the rule allows its move at that load. Other mixes of offers are only tested.
- **Order (2).** A tablet's inbox gives out packets 0, 1, 2 and so on, with none repeated or skipped,
  however they arrive.
- **Refusals (3).** An invitation changes nothing in a tablet that refuses or ignores it, and a
  tablet's answer changes none of its point's connections or queues. Recording a refusal sets a pause
  of at least 10 s. That the tablet isn't pestered is only tested: points have to record the refusal,
  remember it, even through a reboot, and wait out the pause.
- **Searching (4).** A search picks a point just when its wait is over and it has a beacon from less than
  300 ms ago. It picks one of those, and the strongest of them unless it remembers a failed try. When a
  tablet searches, how long it waits, when it forgets its tries and the order of the later ones are only
  tested.
- **Recovery (4).** That tablets recover from faults is only tested. Two parts are proved. The server
  remembers which point reported a tablet's newest connection, and late news of an older one changes
  nothing. A point that's off the air sends tablets nothing of its own accord. When it goes off the
  air, and that it then hears and answers nobody, is only tested.
- **Slow wires (4).** The server limits how many packets are on their way to a tablet. For any delay up
  to 100 ms, that limit is enough to keep a channel busy for a round trip on the wire and 22 ms more.
  Once the server knows a tablet's point, it counts every due packet as sent, up to that limit. That
  it's told the right delay and really sends the packets there, so that the tablet gets all that there's
  airtime for, is only tested.
- **Airtime (5).** In each 1 ms tick, a channel's points together spend at most 1 ms of airtime,
  plus less than 2 ms that they had already put toward an unfinished packet. Each packet goes from the
  point on the channel where the tablet connected last. It's charged by the signal that the point last
  heard, and a weaker signal never costs less. That a distant tablet can't take another's share is only
  tested. So is the time of a packet at each signal, and that a channel ticks once a millisecond and
  its points send no other packets.
- **Delays (6).** A tablet's mean delay is the mean of all its recorded deliveries, and its worst is
  the longest of those and of the wait for a packet that's still due at the end. Recording each
  delivery, and printing the figures, is only tested.

Checked at run time, on every delivery: the packet that reaches a lesson is the next one (2).

Only tested:
- On a clean network, each invitation lowers the real load, no helpful move is left unmade, and a
  tablet that refuses is asked once and keeps its session. The first two also hold after walks,
  reboots and unplugged wires, once the news has spread (src/balance.tests, against a model, with
  and without shared channels). A weak tablet's invitation from a quiet channel is the exception: it
  stands even if a busy channel's tablet gets to the neighbor first, and may then not lower the load.
- In a quiet school on a clean wire of up to 100 ms, just the weak tablets move, once each, until no
  move would lower the busier load. A weak tablet that won't or can't move gets the usual pauses, and
  misses no packets (src/weak.tests). Weak tablets recover from generated faults too (src/faults.tests).
- A channel's points take turns from the first, and one that fails at any millisecond of its move
  doesn't stop another's. The tablets that four points invite to one channel fit there together
  (src/sharing.tests).
- On a clean network with no shared channels, invitations cost no tablet of a crowded class, or of
  the one next door, over 2% of its lesson (src/balance.tests). The tablets that two points invite to
  a third fit there together, even if one walks after its offer (src/simulation.tests).
- In the generated runs, whatever their faults, src/witness.tests watches every message:
  - An invited tablet really had both signals in the last 300 ms.
  - Both loads match the tablets that the channels' points really heard in the last second, and the
    neighbor's reply is less than 400 ms old. The tablet fits in the room that was agreed.
  - A point doesn't ask a tablet that stayed again within 10 s, unless it rebooted while it asked.
  - The airtime that's counted is that of the packets that were sent.
- After generated mixes of reboots, unplugged wires, walks and bad networks, each tablet ends up
  with exactly one point and its whole lesson, on shared channels too. The same holds after a reboot
  at each millisecond of a handover between two unlisted points (src/faults.tests).
- On a clean network, when a point loses its wire for good, its tablets are with others 2 s later, and
  get their whole lessons. Under generated mixes of unplugs and reboots, a point is silent and deaf at
  just the milliseconds that it should be (src/outages.tests).
- On wires of up to 100 ms, with any jitter and repeats, each tablet gets all the packets that fit in
  its share of the airtime, whichever of a channel's points it's on, against a model. The channel
  stays busy while the radio loses up to 30% of its frames, and tablets catch up after a handover
  (src/throughput.tests).
- On a clean network, a tablet that loses its connection because all points fail and return together
  joins the strongest that can hear it. So does one that walks in after at least 500 ms out of range
  (src/search.tests).
- However long a tablet has searched among three points, it joins within 600 ms once one can hear it
  (src/faults.tests).
- Each useless neighbor or tablet delays a move that would work by one try at most
  (src/steering.tests).
- A neighbor's reply counts every tablet that it has agreed to and that may still come, however
  offers are repeated or reordered (src/reservations.tests).
- The printed rows for tablets, handovers, points, channels and loads agree with a log of the run,
  under the same mixes (src/report.tests). "Forwarded" agrees with the packets that were put on the
  wire, however soon a tablet moves again. The totals of handovers, and what the points learned, are
  tested on examples.
- Queues follow their tablets, airtime is shared equally, and a seed repeats a run.
