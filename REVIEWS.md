# Reviews

## 2027-01-09, at b2b1dde (after the ticket on weak signals)

One small bug, in the report. Nothing was found wrong with who is invited, or with what's delivered.

### Bug: "Forwarded" leaves out packets if the tablet soon moves again

```json
{"seconds": 3, "points": ["a", "b", "c"],
 "tablets": [{"name": "t", "demand_kbps": 12000, "signals_dbm": {"a": -50}}],
 "events": [
   {"type": "walk", "at_ms": 1050, "tablet": "t", "signals_dbm": {"a": -81, "b": -60}},
   {"type": "unplug", "at_ms": 1205, "point": "a", "for_ms": 500},
   {"type": "walk", "at_ms": 1550, "tablet": "t", "signals_dbm": {"b": -81, "c": -60}}]}
```

**The right answer** is 51 in the first row. Point a sends 51 packets on to b at 1.708 s, as the run's
own notes show (`Trial.run`, in a test that isn't committed). NOTES.md says that "Forwarded" counts what
the old point sent on, even copies and lost packets, and rule 6 that the report says what happened.

**The program** prints 0, and those packets are in no row. With `"for_ms": 480` it prints 51.

       Time  Tablet  From  Invited to  dBm  Busier load  Outcome  Joined  Took  Forwarded
    1.204 s  t       a     b           -60  195% -> 29%  moved    b       2 ms          0
    1.704 s  t       b     c           -60  195% -> 29%  moved    c       2 ms         50

Jitter alone can do it too. Here the move of p-1 from a to b shows 136, and a sent on 167:

```json
{"seconds": 2, "points": ["a", "b", "c"], "network": {"wire_jitter_ms": 98},
 "tablets": [
   {"name": "p", "count": 4, "demand_kbps": 12000, "signals_dbm": {"a": -50, "b": -60, "c": -60}},
   {"name": "q", "demand_kbps": 20000, "signals_dbm": {"a": -50, "b": -66, "c": -74}},
   {"name": "x", "demand_kbps": 12000, "signals_dbm": {"c": -50}}]}
```

It's rare: 4 of 14,000 drawn scenarios had it, all with jitter. The model in src/report.tests leaves out
the same packets.

### For the owner to decide

NOTES.md or README.md names each of these, so they aren't counted as bugs.

1. **Weak tablets often stay when the better point has a class of its own.** This is the open question
   in NOTES.md, but it reaches further than the last few tablets of a group, and takes in both of the
   ticket's stories. With every tablet at 500 kbit/s, for a minute:
   - Four walk next door (-81 dBm at their own point, -55 at the other), where 30 are working. None is
     invited. They go on using 32% of their point's airtime, and would take the other from 36% to 40%.
   - A point with 21 tablets reboots for 2 s, and one falls back on an idle point at -81 dBm. It never
     comes home, as its 8% is less than the 24% at home.

   They got their lessons in both runs. Should a weak tablet move whenever the neighbor has room?
   SPEC.md, which wants the busier load to fall, would have to change.
2. **Weak tablets that won't move hold up an overloaded class elsewhere.** Thirty tablets at 30 kbit/s
   walk to -77 dBm from a, and -60 from the idle c, at 2.05 s. At 2.5 s, thirty at 2,000 kbit/s open a
   lesson on b (-55), and hear c at -60. While c has agreed to a weak tablet, it turns b down:

   | The weak tablets | b's last move | Worst delay in b's class |
   |-|-|-|
   | Before the ticket (e960336) | 4.0 s | 173 ms |
   | Refuse | 6.5 s | 860 ms |
   | Ignore | 7.8 s | 1,216 ms |
   | Refuse, and there are 120 | 15.2 s | 2,305 ms |

   The ticket says that a tablet that isn't weak is invited "under just the same conditions as today".
   Should a point at 5% be able to keep one at 142% waiting?
3. **A very slow wire takes a lot of memory, even for one class.** Two minutes of 30 tablets at
   2,000 kbit/s took 0.5 GB with a delay of 10 s, and 1.9 GB with 10 s of jitter and 100% repeats as
   well. README.md gives figures only up to 100 ms, and nothing limits the number of tablets.

### What was tried

- 3,000 drawn scenarios with weak signals, shared channels, walks, reboots, unplugs and bad networks,
  through the built program. None panicked or invited a tablet below -75 dBm. Where nothing was lost,
  a separate model found no tablet stranded, behind on a quiet channel, or left with a move to make.
  One tablet was asked twice in 10 s, after a reboot in mid-invitation, as NOTES.md allows.
- 3,000 in which up to six points invite tablets to one channel at once, with loss, repeats and jitter.
  In the runs where no tablet had to search for a point, that channel never passed 100%.
- 3,000 with and without `--no-invitations`. In 26, a tablet did over 3 points worse with invitations.
  In the five of those that were read, the channel filled up because of a later walk.
- Input that's empty, cut short, doubled or deeply nested, repeated and misspelled fields, odd names,
  extreme seeds, many events at one moment, total loss and a full disk. All were handled well.
- Sizes: a whole day (8 s), 10,000 weak tablets for 30 s (9 s), 2,000 points on one channel, and a
  minute of 1,500 weak tablets that each hear 100 points (12 s, or 16 s on three channels).
  README.md's rates for slow wires are right.
