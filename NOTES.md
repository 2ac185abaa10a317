# Notes

## Open questions about the spec
- **How fresh must a neighbor's load be, for the limit of 100%?** The invitation goes by the
  neighbor's reply. If a lesson opens there, or a searching tablet joins, before the invited tablet
  arrives, the neighbor can still end up over 100%. That gap is 4 ms on the default wire, about 100 ms
  on a 100 ms wire, and longer if the radio loses frames. The alternative is for the neighbor to turn
  the invited tablet away, at the cost of a failed move.

## Rules that must always hold
1. A tablet is invited to move only when its signal at the new point, heard less than 300 ms before,
   is adequate, and the estimated load of the busier of the two points would fall. No invitation
   takes the neighbor's estimated load past exactly 100%, counting the tablets that it has already
   agreed to take.
2. A tablet's packets reach its lesson in order, with none repeated and none skipped.
3. A tablet that refuses to move keeps its connection, and isn't pestered.
4. No failed move, reboot or lost message strands a tablet. Once the trouble ends, a tablet in range
   is served by exactly one point, and on a wire of up to 100 ms each way that loses nothing, it
   gets every packet that there's airtime for. On a clean network, a tablet whose point stays
   unplugged joins another within 2 s, if it hears others, and they all work and hear it.
5. A point never spends more airtime than there is, and a distant tablet can't take the others' share.
6. The report says what happened, and the same scenario and seed give the same report.

## Other rules
The owner has decided these four:
- An adequate signal is -75 dBm or better at the new point.
- A signal may be up to 300 ms old, so a tablet that walks just then may still be invited. If the new
  point is out of range it goes back, but at -76 to -82 dBm it moves, and stays while that point has
  room.
- A load is estimated from known tablets' demands, even just after a fault. So a point counts a tablet
  that vanished for 1 s, and a full point looks idle for about 100 ms after a short reboot. Retries
  count for nothing, and nor does the backlog of a closed lesson.
- A refusal isn't for ever. The tablet is left alone for longer each time.

And the rest:
- Packets have 1,500 bytes, and only go from the server to tablets. Each costs 100 µs plus its time
  at the 802.11n rate for the signal. Other frames cost no airtime, and points don't interfere.
- A point goes by the signal of a tablet's last hello, so packets keep their old cost for about
  100 ms after a walk.
- Time moves in steps of 1 ms, and every message takes at least one.
- A tablet listens for 250 ms, and then joins the strongest point. However weak that gets, it only
  leaves when it's invited, or after 500 ms with no welcome. It gives each new point 200 ms.
  It tries the strongest that it hasn't tried yet, and then the one that it tried longest ago.
- A point makes offers only when its load is over 50%, one at a time. The neighbor has to end up at
  least 2 percentage points below that load, counting the tablets that it has already agreed to take.
  An agreement counts until the tablet arrives or the move is canceled, or else for 1 s.
- A neighbor that's full, or doesn't reply within 200 ms, is left alone for 2 s.
- An invitation uses the load that the neighbor gave in its reply, which is less than 400 ms old.
- A tablet isn't invited if it would now cost the neighbor more than its offer said, as the rest of
  the room may be promised to others. It can be offered again at its new cost.
- A point welcomes a tablet that comes by its own search, however full it is.
- A tablet that refuses is left alone for 10 s, then 1 minute, and then 10 minutes each time, until it
  says yes. No answer within 200 ms counts as a refusal, even if the radio lost it, the tablet
  walked out of range, or the move stopped helping or got costlier in the meantime. It isn't counted
  if, in those 200 ms, the point reboots or learns that the tablet has connected afresh.
- A failed move earns the same pauses, but only for moves to that neighbor. A later success doesn't
  shorten them.
- A pause, for a tablet or a neighbor, lasts longer while the point still has other moves to try.
  So the report's "Left alone until" is the earliest that the tablet may be asked again.
- Each point learns for itself. A reboot loses its tablets, queues and moves, but not what it has
  learned about tablets.
- An unplugged point loses the messages that it sends, and those that arrive for it. What it sent
  before still gets there.
- A point that's off the air gives up any move that it had begun. It keeps each tablet, with its queue
  and its load, until it hasn't heard it for 1 s, as it always does.
- No packet is too late to deliver. Those that aren't yet on their way wait at the server.
  On the default wire, 256 may be on their way to a tablet. That grows by 8 for each millisecond more
  of delay and jitter, up to 1,040 at 100 ms.
- A tablet's worst delay includes the packet that it's still waiting for at the end.
- The report gives the point that a tablet believes it has, which may have been gone for 500 ms.
- "Forwarded" counts what the old point sent on, including copies and packets that the wire lost.
- An event at or after the end of the run has no effect.
