# Notes

## Rules that must always hold
1. My trip is closed only by my landing report from that same trip.
2. My unresolved distress note is never dropped or refused for routine news, or for a note that the carrier knows to be called off. Until she knows it to be ashore, it never gives way to one that she knows to be ashore.
3. If my reports are accurate and I keep within my stated speed at each moment, my true square is inside the marked area.
4. A station that has heard of my trip lists me as soon as I'm in distress, or from the minute after my latest known plan, and not otherwise.
5. My radio never carries more than its memory holds, and what it drops is the least urgent. My own news takes none of that room.
6. Stations that have shared their news agree, about runners' visits too, however late, repeated or out of order it came.
7. The boats and the runner named as carrying my last news really did carry it, in that order.
8. My note counts as called off only if I gave a later all-clear, or landed, on that same trip. A check-in, a later trip or the passing of time never calls it off.
9. A bulletin says that I wasn't ashore at a beach only if I really wasn't, at the time it gives.
10. A runner's not finding me never closes my trip, calls off my distress or shrinks my area.
11. My slowing never closes my trip, calls off my distress or changes when I'm due, and never changes another boat's area.
12. My landing or all-clear counts as six hours fresher until the carrier knows it to be ashore, and no longer. Only a station's word shows her that. She still takes and carries it while it ranks high enough.
13. A carrier never drops or refuses my all-clear just because she knows that I've landed, though my landing report itself supersedes it.
14. A season's running time grows in step with its length, however much the radios hold, even if a landing report is missing throughout or a runner keeps going for a boat that never comes. A day of hundreds of boats at one beach takes seconds, and so does a day of 80 stations. Days in harbor cost next to nothing. No saving of time changes an answer. README.md's limits give the runs that are still slow.

## Other rules

### Boats
- A boat at sea notes her position each minute, and a report makes at most one radio hop each minute. Radios stay on ashore, so a landing at a beach with no station can be carried from there.
- A trip's later check-in supersedes its earlier one, and its landing supersedes all its other reports. A distress note or an all-clear supersedes the trip's earlier ones of either kind, and a second note repeats the words of the first. What a boat refuses supersedes nothing.
- Every distress note outranks routine news, even a note that's ashore, since another station may be cut off. Fresher routine news is more urgent, and a check-in with a revised plan counts as three hours fresher than it is. Of equally urgent reports, the one held longest is dropped first.
- A boat hears all her neighbors in a minute before she chooses what to keep. So a note that any of them shows to be called off takes no room.
- What she remembers of stations' answers, landings and all-clears takes none of her room, and she doesn't pass it on.
- A crew at sea may slow to any whole speed from 1 knot to just below their stated speed, and may do so again. The lower speed holds from that line on, even within its minute, and doesn't change where she really sails.

### Stations
- A station takes a calling boat's news before it answers her.
- Stations share news at once, go around a broken link if they can, and catch up when it's mended. The first copy of a report to reach a station names the carriers.
- If a faulty radio gives a distress note and another report one serial number, a station believes the distress note.
- The area assumes that the boat may have been anywhere in the square that she reported, so it always has the neighboring squares. The stated speed has to cover drift too, and the return plan doesn't shrink the area.
- A slowed boat's area goes back to her declared speed in the minute after it first has a beach in it, with or without a station. If her last news is a landing, that's the next minute. It's then drawn at that speed for the whole time since that news.

### Runners
- A runner sets out at the end of a minute, after stations have shared their news. He always finishes a round, and may set out again in the minute that he's back. His beach may be his own station's.
- He asks every boat that takes part and is ashore at his beach, even one that hasn't sailed yet. She's ashore where she last landed, or else where she's from, and not at another beach in the same square. In the minute that she lands she's there, and in the minute that she leaves she isn't.
- He has room for everything. Of two copies of a report, he keeps the one from the boat declared first.
- No lost contact stops him. He meets nobody on the way, tells the boats nothing and changes nothing in their radios.
- Within a minute, runners ask and come back after the crews' entries and the calls to stations, before boats swap news, and in the order declared.

### Bulletins
- Stations with the same list, Asked lines included, share one.
- A trip with no landing report stays listed after the boat has sailed again, with a remark, so she may be listed and counted twice.
- A search begins at the last position: outward for distress, on the listed trip or the boat's latest, and otherwise toward the planned beach. If the last news is a landing, it begins by asking at that beach, or outward from its square once the entry has an Asked line.
- The RUNNER lines come before any UNLISTED lines, for the runners from that list's stations, in the order declared. Each gives the time that he's due back, even if that's after the last day that a scenario can have.
- A chart of more than 40 squares on a side is drawn with several squares to a mark, which is set if any of them is in the area. An area that fills the chart isn't drawn, and a line says so.

### Scenarios
- A scenario may sail a boat faster than her stated speed, to show her leaving her area. Invented ones never do.
- To keep distances exact in 64 bits, a chart has at most 21,600 squares on a side, a speed is 1 to 200 whole knots, and a scenario lasts at most 10,000 days.
