# Notes

## Open questions about the spec
None.

## Rules that must always hold
1. My trip is closed only by my landing report from that same trip.
2. My unresolved distress note is never dropped or refused for routine news, or for a note that the carrier knows to be called off.
3. If my reports are accurate and I keep within my stated speed at each moment, my true square is inside the marked area.
4. A station that has heard of my trip lists me when I'm late or in distress, and not otherwise.
5. My radio never carries more than its memory holds, and what it drops is the least urgent.
6. Stations that have shared their news agree, about runners' visits too, however late, repeated or out of order it came.
7. The boats and the runner named as carrying my last news really did carry it, in that order.
8. A carrier treats my note as called off only if I called it off, or landed, on that same trip.
9. Until the carrier knows it to be ashore, my note never gives way to one that she knows to be ashore.
10. A bulletin says that I wasn't ashore at a beach only if I really wasn't, at the time it gives.
11. A runner's not finding me never closes my trip, calls off my distress or shrinks my area.
12. My slowing never closes my trip, calls off my distress or changes when I'm due.
13. A speed that I state never changes another boat's area.
14. My landing or all-clear keeps its head start until the carrier knows it to be ashore, and no longer.
15. A carrier never drops or refuses my all-clear just because she knows that I've landed.
16. A season's running time grows in step with its length, however much the radios hold.

## Other rules
- Only a later all-clear or landing from the same trip resolves a distress note. A later check-in doesn't, and nor does the passing of time.
- A later trip doesn't close an earlier one or resolve its note, even if the boat is then listed and counted twice. The old trip is listed with a remark, and its area is drawn from the boat's latest report on any trip.
- A boat's own news is outside her limited memory, so a full memory can't silence her own crew.
- Radios never lose their counts or reuse a number.
- A boat is overdue from the minute after its latest known plan, with no grace. Distress is listed at once. A trip that no station has heard of isn't listed.
- The list has distress first, and then the boats that were due the longest ago. Stations with the same list, Asked lines included, share one.
- After distress, fresher news is more urgent. A check-in with a revised plan counts as three hours fresher than it is. Of equally urgent reports, the one held longest is dropped first.
- A landing or an all-clear counts as six hours fresher until the carrier knows it to be ashore, and then from when it was written. She knows that once a station has told her that its trip is closed, or told her of that all-clear, or of a later note or all-clear from that trip. Hearing it from a boat doesn't show it. She still takes and carries it while it ranks high enough.
- A boat hears all its neighbors in a minute before it chooses what to keep. So a note that any of them shows to be called off takes no room.
- A trip's later check-in supersedes its earlier one, and its landing supersedes all its other reports. A second distress note supersedes the first, and repeats its words.
- If a faulty radio gives a distress note and another report one serial number, a station believes the distress note.
- A boat at sea notes its position each minute, and a report makes at most one radio hop each minute. Radios stay on ashore, so a landing at a beach with no station can be carried from there.
- A boat that calls a station tells it of all its own landings since it last called there. A passing boat is told only of the last.
- A station takes a calling boat's news, and then tells her of every trip that it has closed, whatever earlier landing reports are missing. For each other trip, it tells her of its latest distress note or all-clear, if it has one.
- A boat remembers what stations tell her, and every landing and all-clear that she hears from a boat, even one that she has no room to carry. This takes none of her room, and she doesn't pass it on.
- Once she knows of a trip's landing, she drops and refuses that trip's check-ins and distress notes. Its all-clear is still carried, unless the landing report itself supersedes it. Once she knows of an all-clear, she drops and refuses that trip's earlier distress notes. A later note is taken as usual. What she refuses supersedes nothing.
- She knows a note to be ashore if a station has told her of that note, or of a later note from the same trip. Such a note gives way to any distress note that she doesn't know to be ashore, however old. It still outranks all routine news, since another station may be cut off. Within each of the two groups the newest are kept.
- Stations share news at once, go around a broken link if they can, and catch up when it's mended. The first copy of a report to reach a station names the carriers.
- The area assumes that the boat may have been anywhere in the square it reported, so it always has the neighboring squares. The stated speed has to cover drift too, and the return plan doesn't shrink the area.
- A crew at sea may slow to any whole speed from 1 knot to just below their stated speed, and may do so again. It writes an ordinary check-in, and doesn't change where she really sails.
- Every report from that line to the trip's landing states the lower speed, whatever all-clears or revised plans follow. Earlier reports stay as they were, even in the same minute. Her next trip begins at her declared speed, which every report also gives.
- An area is drawn at the speed that the boat's last news states, until the minute after that area first has a beach in it, with or without a station. From then on she may have landed and left again, so it's drawn at her declared speed, for the whole time since that news. If the news is a landing, that's from the next minute. The Area line gives the speed that was used.
- A search begins at the last position: outward for distress, on the listed trip or the boat's latest, and otherwise toward the planned beach. If the last news is a landing, it begins by asking at that beach, or outward from its square once the entry has an Asked line.
- An entry's beach is where its last news was a landing, or else the beach in its last news's plan.
- At the end of each minute, after stations have shared their news, a runner who is home sets out if any entry on his own station's list has his beach. He always finishes a round, and may set out again in the minute that he's back. His beach may be his own station's.
- A runner asks every boat that takes part and is ashore at his beach, even one that hasn't sailed yet. She's ashore where she last landed, or else where she's from, and not at another beach in the same square. In the minute that she lands she's there, and in the minute that she leaves she isn't.
- He copies all that she carries and all her own landing reports, and has room for everything. Of two copies of a report, he keeps the one from the boat declared first.
- No lost contact stops a runner. He meets nobody on the way, tells the boats nothing and changes nothing in their radios. His visit isn't a call to a station.
- When he's back, his station receives it all, with him as the last carrier, and knows when he asked. Stations share visits as they share reports, and keep each beach's latest.
- Within a minute, runners ask and come back after the crews' entries and the calls to stations, before boats swap news, and in the order declared.
- An entry has an Asked line if the latest known visit to its beach is later than its last news was written.
- After a list's entries, and before any UNLISTED lines, is a line for each runner who is out from one of that list's stations, in the order declared. It gives the time that he's due back, even if that's after the last day that a scenario can have.
- Invented scenarios have no runners, and nobody in them slows.
- A scenario may sail a boat faster than its stated speed, to show it leaving its area. Invented ones never do.
- A chart of more than 40 squares on a side is drawn with several squares to a mark, which is set if any of them is in the area. An area that fills the chart isn't drawn, and a line says so.
- Rule 16 also holds when a landing report is missing throughout, or a runner goes back and forth throughout for a boat that never comes.
- A day of hundreds of boats at one beach takes seconds, and so does a day of 80 stations. Days in harbor cost next to nothing. No saving of time changes an answer, even a carrier's name or the minute that news arrives.
- To keep distances exact in 64 bits, a chart has at most 21,600 squares on a side, a speed is 1 to 200 whole knots, and a scenario lasts at most 10,000 days.
