# Notes

## Open questions about the spec
- **What resolves a distress note?** Here, only a later all-clear or landing report from the same trip. A later check-in doesn't, and nor does the passing of time.
- **What if a memory is full of distress notes, and another arrives?** The newest are kept, since the older ones have had more chances to get ashore.
- **What if a boat is heard on a new trip, but its last landing report never arrived?** The spec lets nothing else close the old trip, so it stays on the overdue list, with a remark.

## Rules that must always hold
1. My trip is closed only by my landing report from that same trip.
2. Routine news never pushes out my distress note while it's unresolved.
3. If my reports are accurate and I keep within my stated speed, my true square is inside the marked area.
4. A station that has heard of my trip lists me when I'm late or in distress, and not otherwise.
5. My radio never carries more than its memory holds, and what it drops is the least urgent.
6. Stations that have shared their news agree, however late, repeated or out of order it came.
7. The boats named as carrying my last news really did carry it, in that order.
