# Reviews

## 2027-01-09, at b2b1dde (after the ticket on weak signals)

One small bug, in the report. Nothing was found wrong with who is invited, or with what's delivered.

### Bug: "Forwarded" leaves out packets if the tablet soon moves again

```json
{"seconds": 3, "points": ["a", "b", "c"],
 "tablets": [{"name": "t", "demand_kbps": 12000, "signals_dbm": {"a": -50}}],
 "events": [
   {"type": "walk", "at_ms": 1050, "tablet": "t", "signals_dbm": {"a": -81, "b": -60}},
   {"type": "unplug", "at_ms": 1205, "point": "a", "for_ms": 500},
   {"type": "walk", "at_ms": 1550, "tablet": "t", "signals_dbm": {"b": -81, "c": -60}}]}
```

**The right answer** is 51 in the first row. Point a sends 51 packets on to b at 1.708 s, as the run's
own notes show (`Trial.run`, in a test that isn't committed). NOTES.md says that "Forwarded" counts what
the old point sent on, even copies and lost packets, and rule 6 that the report says what happened.

**The program** prints 0, and those packets are in no row. With `"for_ms": 480` it prints 51.

       Time  Tablet  From  Invited to  dBm  Busier load  Outcome  Joined  Took  Forwarded
    1.204 s  t       a     b           -60  195% -> 29%  moved    b       2 ms          0
    1.704 s  t       b     c           -60  195% -> 29%  moved    c       2 ms         50

Jitter alone can do it too. Here the move of p-1 from a to b shows 136, and a sent on 167:

```json
{"seconds": 2, "points": ["a", "b", "c"], "network": {"wire_jitter_ms": 98},
 "tablets": [
   {"name": "p", "count": 4, "demand_kbps": 12000, "signals_dbm": {"a": -50, "b": -60, "c": -60}},
   {"name": "q", "demand_kbps": 20000, "signals_dbm": {"a": -50, "b": -66, "c": -74}},
   {"name": "x", "demand_kbps": 12000, "signals_dbm": {"c": -50}}]}
```

It's rare: 4 of 14,000 drawn scenarios had it, all with jitter. The model in src/report.tests leaves out
the same packets.

### For the owner to decide

NOTES.md or README.md names each of these, so they aren't counted as bugs.

1. **Weak tablets often stay when the better point has a class of its own.** This is the open question
   in NOTES.md, but it reaches further than the last few tablets of a group, and takes in both of the
   ticket's stories. With every tablet at 500 kbit/s, for a minute:
   - Four walk next door (-81 dBm at their own point, -55 at the other), where 30 are working. None is
     invited. They go on using 32% of their point's airtime, and would take the other from 36% to 40%.
   - A point with 21 tablets reboots for 2 s, and one falls back on an idle point at -81 dBm. It never
     comes home, as its 8% is less than the 24% at home.

   They got their lessons in both runs. Should a weak tablet move whenever the neighbor has room?
   SPEC.md, which wants the busier load to fall, would have to change.
2. **Weak tablets that won't move hold up an overloaded class elsewhere.** Thirty tablets at 30 kbit/s
   walk to -77 dBm from a, and -60 from the idle c, at 2.05 s. At 2.5 s, thirty at 2,000 kbit/s open a
   lesson on b (-55), and hear c at -60. While c has agreed to a weak tablet, it turns b down:

   | The weak tablets | b's last move | Worst delay in b's class |
   |-|-|-|
   | Before the ticket (e960336) | 4.0 s | 173 ms |
   | Refuse | 6.5 s | 860 ms |
   | Ignore | 7.8 s | 1,216 ms |
   | Refuse, and there are 120 | 15.2 s | 2,305 ms |

   The ticket says that a tablet that isn't weak is invited "under just the same conditions as today".
   Should a point at 5% be able to keep one at 142% waiting?
3. **A very slow wire takes a lot of memory, even for one class.** Two minutes of 30 tablets at
   2,000 kbit/s took 0.5 GB with a delay of 10 s, and 1.9 GB with 10 s of jitter and 100% repeats as
   well. README.md gives figures only up to 100 ms, and nothing limits the number of tablets.

### What was tried

- 3,000 drawn scenarios with weak signals, shared channels, walks, reboots, unplugs and bad networks,
  through the built program. None panicked or invited a tablet below -75 dBm. Where nothing was lost,
  a separate model found no tablet stranded, behind on a quiet channel, or left with a move to make.
  One tablet was asked twice in 10 s, after a reboot in mid-invitation, as NOTES.md allows.
- 3,000 in which up to six points invite tablets to one channel at once, with loss, repeats and jitter.
  In the runs where no tablet had to search for a point, that channel never passed 100%.
- 3,000 with and without `--no-invitations`. In 26, a tablet did over 3 points worse with invitations.
  In the five of those that were read, the channel filled up because of a later walk.
- Input that's empty, cut short, doubled or deeply nested, repeated and misspelled fields, odd names,
  extreme seeds, many events at one moment, total loss and a full disk. All were handled well.
- Sizes: a whole day (8 s), 10,000 weak tablets for 30 s (9 s), 2,000 points on one channel, and a
  minute of 1,500 weak tablets that each hear 100 points (12 s, or 16 s on three channels).
  README.md's rates for slow wires are right.

## 2027-01-09, at 071be09 (a second look, where the first didn't go)

Two bugs, both in which point a searching tablet joins. Nothing new was found in invitations, the order
of packets or the report. The bug above, in "Forwarded", hasn't been fixed yet.

### Bug 1: after a short power cut, every tablet joins the wrong room and stays there

Three rooms, each with its own class, lose power together for 2 s:

```json
{"seconds": 60, "points": ["a", "b", "c"],
 "tablets": [
   {"name": "x", "count": 30, "demand_kbps": 500, "signals_dbm": {"a": -55, "b": -80, "c": -82}},
   {"name": "y", "count": 30, "demand_kbps": 500, "signals_dbm": {"b": -55, "c": -80, "a": -82}},
   {"name": "z", "count": 30, "demand_kbps": 500, "signals_dbm": {"c": -55, "a": -80, "b": -82}}],
 "events": [
   {"type": "reboot", "at_ms": 5000, "point": "a", "for_ms": 2000},
   {"type": "reboot", "at_ms": 5000, "point": "b", "for_ms": 2000},
   {"type": "reboot", "at_ms": 5000, "point": "c", "for_ms": 2000}]}
```

**The right answer** is that each class goes back to its own point, at 36%, and catches up. All three
points come back in the same millisecond, so each tablet hears its own at -55 dBm as it chooses. SPEC.md
says that the points recover from reboots, and rule 4 that once the trouble ends, a tablet gets every
packet that there's airtime for. With `"for_ms": 1000` that's what happens, and 99.9% is delivered.

**The program** puts all 90 tablets on a -80 dBm point, which takes every point to 243%. Nobody is ever
invited home. It delivers 43.6%, or 41.1% if the run lasts an hour, with a worst delay of 35 minutes.

It does the same for cuts of 0.5, 0.7, 1.1, 10 and 30 s, with 5% radio loss, and if all three are
unplugged for 3 s, as when a switch fails. Classes of 20 at 2,000 kbit/s, with -70 in place of -80, get
72.7%. A lone tablet ended up away from its strongest point if it heard 3, 5, 6 or 7, but not 2 or 4.

Each step follows a line of NOTES.md (the point that was "tried longest ago", and then rule 1). It's
counted as a bug because no owner could want the result.

### Bug 2: a tablet that arrives late can join a far point, because of a reboot that's long over

```json
{"seconds": 60, "points": ["near", "far"],
 "tablets": [{"name": "x", "count": 30, "demand_kbps": 500, "signals_dbm": {}, "opens_at_ms": 11000}],
 "events": [
   {"type": "reboot", "at_ms": 1000, "point": "far", "for_ms": 1050},
   {"type": "walk", "at_ms": 10020, "tablet": "x", "signals_dbm": {"near": -50, "far": -81}}]}
```

**The right answer** is that all 30 join near, as they do without the reboot, which ended 8 s before they
came into range. NOTES.md says that a tablet "listens for 250 ms, and then joins the strongest point".

**The program** joins all 30 to far. Invitations then move 27, and three stay at -81 dBm. With
`--no-invitations` it delivers 41.0% in place of 100.0%, which makes invitations look better than they are.

### For the owner to decide

NOTES.md names each of these, so they aren't counted as bugs.

1. **Two classes that swap rooms lose over half of their lessons.** This is the open question on weak
   tablets again, but in the first review's runs the tablets still got their lessons. Take two classes of
   30 at 500 kbit/s, each at -55 dBm from its own point and -81 from the other, and swap them at 5 s. Both
   points go to 243%, nobody is invited, and 45.1% of a minute is delivered. Both could be at 36%. The
   first move would take a point from 243% to 244%, which rule 1 forbids twice over. So letting a weak
   tablet move "whenever the neighbor has room" wouldn't help here. It's also why bug 1 lasts. Should a
   weak tablet be allowed onto a full channel, if it saves far more airtime than it costs there?
2. **On a lossy radio, invitations can spoil the lesson next door.** You decided that retries count for
   nothing, and this is what it costs. Point a has 36 tablets at 2,000 kbit/s (-55 dBm, and -60 from b).
   Point b has four of its own at 6,000 (-55), and is filled to an estimated 100%. At 10% radio loss,
   those four get 81% of a minute and fall 11 s behind, and at 20% they get 61%. With `--no-invitations`
   they get 99.9% in both. Should a neighbor leave room for retries?
3. **A wire that loses messages caps a fast tablet, while airtime is free.** Rule 4 leaves such wires out,
   but README.md gives a cap only for slow ones. With the default delay, a lone tablet at 40,000 kbit/s and
   -50 dBm gets 81% of 30 s at 1% loss, and 54% at 5%, when half of the airtime goes unused. A 100 ms wire
   does better, with 99% and 84%. At 20,000 kbit/s it's hardly noticeable. Is that acceptable?

### What was tried

- Faults at every point at once, classes that swap rooms, and tablets that start out of range, as above.
- 2,000 drawn scenarios on clean networks, each run again with changes that shouldn't matter: another
  seed, reordered lists, channels of one, a second school out of earshot, an unplug cut in two, a longer
  run, and an idle tablet. The idle tablet changed the handovers in 65. Where they first differed, in the
  11 that were read, another member of the same group was picked. The other changes made no difference.
- 600 drawn runs of 800 s, half of them on bad wires, to reach the pauses of 1 and 10 minutes. After the
  first 10 s, no tablet was asked too soon, and no run kept moving tablets.
- Radio loss of up to 95% for an hour, wire loss of 90%, and a wire that's out for 990 ms of every second.
- Sizes: 200,000 walks (under 1 s), 1,200 walks of a group of 1,000 (0.4 GB), a power cut at 100 points
  (6 s), and a minute of 1,500 tablets that each hear 100 full points (30 s).
- Control characters in names, stray and repeated fields inside events, nulls, UTF-16, a byte order mark,
  a link, a slow pipe, closed input and output, and the report piped back in. All were handled well.
