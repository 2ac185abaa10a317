#!/bin/sh
# Runs the built program, $PROGRAM, on a whole school with and without shared channels, on weak
# signals, through a power cut, on a slow wire, and on the largest group and demand.
set -eu

# Repeats some JSON for each of 50 rooms, with commas between. $N stands for the room's number, and
# $NEXT for that of the room after it.
each_room() {
  for n in $(seq 50); do
    [ "$n" = 1 ] || echo ,
    echo "$1" | sed "s/\$NEXT/$((n % 50 + 1))/g; s/\$N/$n/g"
  done
}

# Fifty classes of 30 tablets, each with an idle room next door.
points=$(each_room '"class-$N", "spare-$N"')
classes=$(each_room '{"name": "c$N", "count": 30, "demand_kbps": 2000, "closes_at_ms": 9000,
  "signals_dbm": {"class-$N": -55, "spare-$N": -68}}')

"$PROGRAM" > school <<END
{"seconds": 12, "points": [$points], "tablets": [$classes],
 "network": {"radio_loss_percent": 2, "wire_loss_percent": 1}}
END
grep -q '^Packets delivered: 1999500 of 1999500 (100.0%)' school

# If each class shares a channel with the room next door, no move helps.
pairs=$(each_room '{"name": "$N", "points": ["class-$N", "spare-$N"]}')

"$PROGRAM" > paired <<END
{"seconds": 9, "points": [$points], "channels": [$pairs], "tablets": [$classes]}
END
grep -q '^Packets delivered: .* (70.1%)' paired
grep -q '^Handovers: none.$' paired

# The whole school on one channel has the airtime of one point, from 1 s on.
"$PROGRAM" > one <<END
{"seconds": 9, "points": [$points], "channels": [{"name": "all", "points": [$points]}],
 "tablets": [$classes]}
END
grep -Eq '^all +100 +1500 +7125% +7125% +88.7%$' one

# Every class has a light lesson, and walks next door. Each tablet then costs 1.6%, and would cost
# 0.24%. The last three of each class stay, as 4.9% would become 6.7%.
walkers=$(each_room '{"name": "c$N", "count": 30, "demand_kbps": 100, "closes_at_ms": 8000,
  "signals_dbm": {"class-$N": -55}}')
walks=$(each_room '{"type": "walk", "at_ms": 2050, "tablet": "c$N",
  "signals_dbm": {"class-$N": -81, "spare-$N": -55}}')

"$PROGRAM" > weak <<END
{"seconds": 9, "points": [$points], "tablets": [$walkers], "events": [$walks]}
END
grep -q '^Packets delivered: 87000 of 87000 (100.0%)' weak
grep -q '^Handovers: 1350 moved.$' weak

# The whole school loses power for 2 s. Every class also hears two distant points, and goes home.
homes=$(each_room '{"name": "c$N", "count": 30, "demand_kbps": 500, "closes_at_ms": 7000,
  "signals_dbm": {"class-$N": -55, "spare-$N": -80, "class-$NEXT": -82}}')
cuts=$(each_room '{"type": "reboot", "at_ms": 2000, "point": "class-$N", "for_ms": 2000},
  {"type": "reboot", "at_ms": 2000, "point": "spare-$N", "for_ms": 2000}')

"$PROGRAM" > cut <<END
{"seconds": 8, "points": [$points], "tablets": [$homes], "events": [$cuts]}
END
grep -q '^Packets delivered: 375000 of 375000 (100.0%)' cut
grep -q '^Handovers: 1500 lost point, reconnected.$' cut
[ "$(grep -Ec '^c([0-9]+)-[0-9]+ +class-\1 +-55 ' cut)" = 1500 ]

# On the slowest wire that's promised, each of 50 tablets takes nearly all of a point's airtime.
tablets=$(each_room '{"name": "t$N", "demand_kbps": 42000, "closes_at_ms": 9800,
  "signals_dbm": {"class-$N": -55}}')

"$PROGRAM" > slow <<END
{"seconds": 10, "points": [$points], "tablets": [$tablets], "network": {"wire_delay_ms": 100}}
END
grep -q '^Packets delivered: 1540000 of 1540000 (100.0%)' slow

"$PROGRAM" > swamped <<END
{"seconds": 2, "points": ["a"], "tablets": [
  {"name": "t", "count": 10000, "demand_kbps": 1000000, "opens_at_ms": 0, "signals_dbm": {"a": -82}}]}
END
grep -Eq '^a +10000 +162250000% ' swamped
