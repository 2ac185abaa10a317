# Notes

## Rules that must always hold
1. A tablet is invited to move only when its signal at the new point, heard less than 300 ms before,
   is adequate, and the estimated load of the busier of the two channels would fall. No invitation
   raises a channel's estimated load past exactly 100%, counting the tablets that any of its points
   has agreed to take, even when several points act at once. An unlisted point is a channel of one.
2. A tablet's packets reach its lesson in order, with none repeated and none skipped.
3. A tablet that refuses to move keeps its connection, and isn't pestered.
4. No failed move, reboot or lost message strands a tablet. Once the trouble ends, a tablet in range
   is served by exactly one point, and on a wire of up to 100 ms each way that loses nothing, it
   gets every packet that there's airtime for. On a clean network, a tablet whose point stays
   unplugged joins another within 2 s, if it hears others, and they all work and hear it. No
   reboot, unplug or failed move at one point keeps the others on its channel from serving tablets,
   or stops their moves for good. On a clean network, a tablet that loses its connection because all
   points fail and return together joins the strongest that can hear it. That's about one cut, and a
   tablet that isn't in the middle of a move.
5. A channel's points together never spend more airtime than there is, and a distant tablet can't
   take another's share, whichever points they're on.
6. The report says what happened, and the same scenario and seed give the same report. Forwarded
   packets count in their own move's row, once.

## Other rules
The owner has decided these:
- A tablet with no point only tries those whose beacon it heard less than 300 ms ago: the strongest that
  it hasn't tried yet, and then the one that it tried longest ago. The point whose connection it just
  lost counts as untried.
- Whenever it's between tries and has no such point, it forgets which it has tried. It then chooses
  250 ms after the last millisecond in which it had none, as at the start of a run. So it may miss a
  point that returns later, and it's slow to reconnect on a radio that loses most of its frames.
- An adequate signal is -75 dBm or better at the new point.
- A tablet is weak if its lesson is running, with some demand, and its signal at its own point is below
  -75 dBm. It's invited to a neighbor with an adequate signal, on any channel, however quiet its own is
  and with no margin. It gets no priority over other moves, and the same pauses.
- Rule 1 wins, even for a weak tablet. It stays if the neighbor's channel would end up at least as busy as
  its own is now, or over 100%. Within a channel, one at -76 or -77 dBm stays if the neighbor is at
  exactly -75, which costs the same.
- A signal may be up to 300 ms old, so a tablet that walks just then may still be invited. If the new
  point is out of range it goes back, but at -76 to -82 dBm it moves, and is then weak there.
- A load is estimated from known tablets' demands, even just after a fault. So a point counts a tablet
  that vanished for 1 s, and a full point looks idle for about 100 ms after a short reboot. Retries
  count for nothing, and nor does the backlog of a closed lesson.
- A neighbor leaves no room for retries, so on a lossy radio its guests can put its own tablets behind.
- A wire that loses messages caps a fast tablet's rate, even while there's airtime to spare. A very slow
  wire takes a lot of memory to simulate, and no limit guards against that.
- A refusal isn't for ever. The tablet is left alone for longer each time.
- The limit of 100% goes by the neighbor's reply. So a lesson that opens there, or a tablet that joins
  by its own search, before the invited tablet arrives can still take it over.
- A neighbor turns down an offer that would spoil a move that it has agreed to, unless the offer is from
  a channel over 50% and the agreed one is from 50% or less, going by the loads in the two offers. The
  agreed tablet then still counts in the neighbor's load, for the margin and the limit of 100%. Its
  invitation stands, and rule 1 judges it by the reply that it got.
- An agreement is lost when the point that made it reboots, even if others on its channel overheard it.
  So if the point is back before its guest arrives, that room may have been promised again.

And the rest:
- Packets have 1,500 bytes, and only go from the server to tablets. Each costs 100 µs plus its time
  at the 802.11n rate for the signal. Other frames cost no airtime, and channels don't interfere.
- A point goes by the signal of a tablet's last hello, so packets keep their old cost for about
  100 ms after a walk.
- Time moves in steps of 1 ms, and every message takes at least one.
- However weak its point gets, a tablet only leaves when it's invited, or after 500 ms with no welcome.
  It gives each new point 200 ms. After a failed move it goes back first, even if it hears no beacon.
- A tablet that several of a channel's points know counts toward its load once, where it connected
  last. Only that point sends it packets or offers it, and it keeps its place in the line for airtime.
- A point offers a tablet that isn't weak only when its channel's load is over 50%. Another channel has
  to end up at least 2 percentage points below that load, or for a weak tablet just below it, counting
  the tablets that its points have agreed to take. An agreement counts until the tablet arrives at any
  of them, the move is canceled or the point that agreed reboots, or else for 1 s.
- A move within a channel needs a tablet that costs strictly less at the new point. It needs no margin,
  reserves nothing and is allowed above 100%. Its offer and reply still cross the wire.
- A channel's points make one move at a time. Every 100 ms, those on the air get a turn each, in the
  order of the scenario's points, and a turn lasts until its move ends. An offer that's turned down
  uses up a turn. A move within the channel ends as soon as the new point hears the tablet.
- A point believes a neighbor's reply for 2 s, of every point on that neighbor's channel, so it leaves
  a full channel alone for that long. It also leaves alone for 2 s a neighbor that doesn't reply within
  200 ms, but not the others on its channel. It doesn't share what it hears in this way.
- An invitation to another channel uses the load that the neighbor gave in its reply, which is less
  than 400 ms old.
- A tablet isn't invited if it would now cost the neighbor more than its offer said, as the rest of
  the room may be promised to others. It can be offered again at its new cost. A move within a
  channel follows the same rule.
- A point welcomes a tablet that comes by its own search, however full it is.
- A tablet that refuses is left alone for 10 s, then 1 minute, and then 10 minutes each time, until it
  says yes. No answer within 200 ms counts as a refusal, even if the radio lost it, the tablet
  walked out of range, or the move stopped helping or got costlier in the meantime. It isn't counted
  if, in those 200 ms, the point reboots or learns that the tablet has connected afresh.
- A failed move earns the same pauses, but only for moves to that neighbor. A later success doesn't
  shorten them.
- A pause, for a tablet or a neighbor, lasts longer while the point still has other moves to try.
  So the report's "Left alone until" is the earliest that the tablet may be asked again.
- Each point learns for itself. A reboot loses its tablets, queues and moves, but not what it has
  learned about tablets.
- An unplugged point loses the messages that it sends, and those that arrive for it. What it sent
  before still gets there.
- A point that's off the air gives up any move that it had begun. It keeps each tablet, with its queue
  and its load, until it hasn't heard it for 1 s, as it always does.
- No packet is too late to deliver. Those that aren't yet on their way wait at the server.
  On the default wire, 256 may be on their way to a tablet. That grows by 8 for each millisecond more
  of delay and jitter, up to 1,040 at 100 ms.
- A tablet's worst delay includes the packet that it's still waiting for at the end.
- The report gives the point that a tablet believes it has, which may have been gone for 500 ms.
- "Forwarded" counts all that the row's From point sent on because of that departure, even if the tablet
  has moved again or is still searching. It includes copies and packets that the wire lost. What's sent
  on by a point that the tablet only greeted is in no row.
- An event at or after the end of the run has no effect.
