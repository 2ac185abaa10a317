# Notes

## Rules that must always hold
1. A tablet is invited to move only when its signal at the new point, heard less than 300 ms before,
   is adequate, and the estimated load of the busier of the two channels would fall. No invitation
   raises a channel's estimated load past exactly 100%, counting the tablets that any of its points
   has agreed to take, even when several points act at once. An unlisted point is a channel of one.
2. A tablet's packets reach its lesson in order, with none repeated and none skipped.
3. A tablet that refuses to move keeps its connection, and isn't pestered.
4. No failed move, reboot or lost message strands a tablet. Once the trouble ends, a tablet in range
   is served by exactly one point, and on a wire of up to 100 ms each way that loses nothing, it
   gets every packet that there's airtime for. On a clean network, a tablet whose point stays
   unplugged joins another within 2 s, if it hears others, and they all work and hear it. No
   reboot, unplug or failed move at one point keeps the others on its channel from serving tablets,
   or stops their moves for good. On a clean network, a tablet that loses its connection because all
   points fail and return together joins the strongest that can hear it. That's about one cut, and a
   tablet that isn't in the middle of a move.
5. A channel's points together never spend more airtime than there is, and a distant tablet can't
   take another's share, whichever points they're on.
6. The report says what happened, and the same scenario and seed give the same report. Forwarded
   packets count in their own move's row, once.

## Other rules

### Airtime and loads
- Time moves in steps of 1 ms, and every message takes at least one. An event at or after the end of the
  run has no effect.
- Packets have 1,500 bytes, and only go from the server to tablets. Each costs 100 µs plus its time
  at the 802.11n rate for the signal. Other frames cost no airtime, and channels don't interfere.
- A channel's tablets get equal shares of its airtime, as if one point served them all, each at its own
  point's signal. That's the signal of its last hello, so packets keep their old cost for about 100 ms
  after a walk.
- A load is estimated from the demands of the tablets that a point knows, and not from their backlogs.
  A point keeps a tablet, with its queue and its load, until it hasn't heard it for 1 s, even off the air.
  A full point looks idle for about 100 ms after a short reboot.
- A tablet that several of a channel's points know counts toward its load where it connected last.
  Only that point sends it packets or offers it, and it keeps its place in the line for airtime.
- No packet is too late to deliver. Those that aren't yet on their way wait at the server.
  On the default wire, 256 may be on their way to a tablet. That grows by 8 for each millisecond more
  of delay and jitter, up to 1,040 at 100 ms.

### Offers and agreements
- A channel's points make one move at a time. Every 100 ms, those on the air get a turn each, in the
  order of the scenario's points, and a turn lasts until its move ends. An offer that's turned down
  uses up a turn.
- A tablet with no demand is never invited, and a weak one gets no priority over other moves.
- A move within a channel reserves nothing, and ends as soon as the new point hears the tablet. Its offer
  and reply still cross the wire. It has to save airtime, so a tablet at -76 or -77 dBm stays if the
  neighbor is at exactly -75, which costs the same.
- An invitation to another channel goes by the load in the neighbor's reply, which is less than 400 ms
  old, and counts the tablets that its channel has agreed to take. A lesson that opens there in the
  meantime can still take it over 100%. So can a tablet's own search, as a point welcomes that however
  full it is.
- An agreement counts until the tablet arrives at any of the channel's points, the move is canceled or
  the point that agreed reboots, or else for 1 s. So if that point is back before its guest arrives, the
  room may have been promised again.
- A neighbor turns down an offer that would spoil a move that it has agreed to, unless the offer is from
  a channel over 50% and the agreed one is from 50% or less, going by the loads in the two offers. The
  agreed tablet then still counts in the neighbor's load. Its invitation stands, and rule 1 judges it by
  the reply that it got, though it may no longer lower the real load.
- A tablet isn't invited if it would now cost the neighbor more than its offer said. It can be offered
  again at its new cost.
- A signal may be up to 300 ms old, so a tablet that walks just then may still be invited. If the new
  point is out of range it goes back, but at -76 to -82 dBm it moves, and is then weak there.

### What a point learns
- Each point learns for itself. A reboot loses its tablets, queues and moves, but not what it has
  learned about tablets.
- A point believes a neighbor's reply for 2 s, of every point on that neighbor's channel, so it leaves
  a full channel alone for that long. It also leaves alone for 2 s a neighbor that doesn't reply within
  200 ms, but not the others on its channel.
- A tablet that refuses is left alone for 10 s, then 1 minute, and then 10 minutes each time, until it
  says yes. No answer within 200 ms counts as a refusal, even if the radio lost it, the tablet
  walked out of range, or the move stopped helping or got costlier in the meantime. It isn't counted
  if, in those 200 ms, the point reboots or learns that the tablet has connected afresh.
- A failed move earns the same pauses, but only for moves to that neighbor. A later success doesn't
  shorten them.
- A pause, for a tablet or a neighbor, lasts longer while the point still has other moves to try.
  So the report's "Left alone until" is the earliest that the tablet may be asked again.

### Outages and searches
- An unplugged point loses the messages that it sends, and those that arrive for it. What it sent
  before still gets there.
- Once its wire has been out for 1 s, a point goes off the air. It sends tablets nothing, not even
  beacons, hears nothing from them, and gives up any move that it had begun. Unplugs that overlap or
  touch are one outage, and a point that starts or finishes a reboot without its wire stays off the air.
  It's back as soon as it's up and has its wire. That's no reboot, and the tablets that left only return
  if they're invited or search again.
- However weak its point gets, a tablet only leaves when it's invited, or after 500 ms with no welcome.
  It then searches, whatever it does with invitations, and with `--no-invitations` too. It gives each new
  point 200 ms. After a failed move it goes back first, even if it hears no beacon.
- A search only tries the points whose beacons were heard less than 300 ms ago: the strongest that it
  hasn't tried yet, and then the one that it tried longest ago. The point that the tablet just lost counts
  as untried. Whenever it's between tries and has no such point, it forgets which it has tried. It then
  chooses 250 ms after the last millisecond in which it had none, as at the start of a run.

### The report
- A tablet's worst delay includes the packet that it's still waiting for at the end.
- The report gives the point that a tablet believes it has, which may have been gone for 500 ms.
- "Forwarded" counts all that the row's From point sent on because of that departure, even if the tablet
  has moved again or is still searching. It includes copies and packets that the wire lost. What's sent
  on by a point that the tablet only greeted is in no row. A count of 0 is printed as "0" if the tablet
  joined a point, and otherwise as "-".
