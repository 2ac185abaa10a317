# Notes

## Open questions about the spec
- **What signal is adequate?** The spec gives no number. It's -75 dBm or better at the new point.
- **May a move overload the neighbor?** The spec only asks that the busier point's load would fall,
  so it may: points at 200% and 90% can end near 150% each. That helps the worst served tablets, and
  costs the class next door. The neighbor always stays below the load that the busier point had.
- **Is a refusal for ever?** No. The tablet is left alone for longer each time.

## Rules that must always hold
1. A tablet is invited to move only when its signal at the new point is adequate, and the estimated
   load of the busier of the two points would fall.
2. A tablet's packets reach its lesson in order, with none repeated and none skipped.
3. A tablet that refuses to move keeps its connection, and isn't pestered.
4. No failed move, reboot or lost message strands a tablet. Once the trouble ends, a tablet in range
   is served by exactly one point, and gets every packet that there's airtime for.
5. A point never spends more airtime than there is, and a distant tablet can't take the others' share.
6. The report says what happened, and the same scenario and seed give the same report.
