# Last News of a Boat

Small fishing boats often work beyond the range of shore radio, and may land at a beach that has no station. So when a boat is late, nobody ashore knows where to look. If boats swap their positions, plans and distress notes as they pass, then any of them can carry another's last news ashore.

`lastnews` simulates that. You give it a scenario, which says where the boats really go and which contacts are lost. It prints what the landing stations would know: who is overdue, who carried her last news, and which squares of the chart she could have reached.

## A first run

Build the program with `stet build`. The file scenarios/late-boat.txt has this scenario:

```
chart 14 8
range boats 1 shore 1
station Kalpa 2,1
beach Sandspit 10,1
boat Amal from Sandspit speed 2 memory 2
boat Bela from Kalpa speed 8 memory 2

# Amal goes out beyond the station's range, and doesn't come back.
05:00 Amal leaves for Sandspit by 09:00
07:00 Amal at 9,4

# Bela passes her, and then goes home.
07:00 Bela leaves for Kalpa by 12:00
08:00 Bela at 9,4
09:00 Bela lands Kalpa

09:10 bulletin
```

Run it with this command:

```
tmp/main run scenarios/late-boat.txt
```

It prints this bulletin, and then a blank line:

```
== 09:10 at Kalpa: 0 in distress, 1 overdue ==

OVERDUE Amal, trip 1, due at Sandspit by 09:00, 0h10m late
  Last news  checked in at 08:07 in square 9,4
             carried by Bela; reached Kalpa at 08:53
  Search     begin in square 9,4 and work toward Sandspit (10,1)
  Area       37 squares, after 1h03m at up to 2 knots
      1         6         11
    1 . .S. . . . . # # #B. . . .
    2 . . . . . . # # # # # . . .
    3 . . . . . # # # # # # # . .
    4 . . . . . # # # #X# # # . .
    5 . . . . . # # # # # # # . .
    6 . . . . . . # # # # # . . .
    7 . . . . . . . # # # . . . .
    8 . . . . . . . . . . . . . .
      # could be here   X last news   S station   B beach
```

Amal never came within range of Kalpa, but Bela brought her check-in from 08:07. The map marks every square that Amal could have reached since then.

`run` reads standard input if you name no file. With `--rows` it lists the marked squares in place of the map, and with `--truth` it adds where the boats really are. A longer story is in scenarios/one-day.txt, and `invent` prints a new one:

```
tmp/main invent --seed 5 --boats 12 --days 2 | tmp/main run --truth
```

The exit code is 1 for a mistake in a scenario, and 2 for a bad option or a failure to read or write.

## Scenarios

A square is one nautical mile, written `COLUMN,ROW` from `1,1` in the northwest, and the coast is along the top. A time is `05:30`, or `05:30+1` on the next day. A name is one word, and is declared before it's used. Each boat's lines are in order of time. A line that starts with `#` is a comment.

| Line | Meaning |
|-|-|
| `chart 36 16` | The columns and rows. This comes first. |
| `range boats 2 shore 4` | Radio range in miles, to a boat and to a station. These are the defaults. |
| `station Kalpa 4,1` | A beach with a landing station. There has to be one. |
| `beach Sandspit 18,1` | A beach without one. |
| `boat Amal from Kalpa speed 4 memory 3` | Its declared speed in knots, which it states as each trip begins, and how many reports it can carry for others. |
| `boat Bela from Kalpa speed 5 opts out` | A crew that sends and carries nothing. |
| `runner Bike from Kalpa to Sandspit minutes 20` | Goes from a station to ask at any beach. Each way takes from 1 to 1440 minutes. No timed line may name him. |
| `05:00 Amal leaves for Kalpa by 16:00` | Begins a trip, with its return plan. |
| `09:00 Amal at 14,9` | Where it really is. It sails straight between such points, and stays at the last. |
| `09:30 Amal plans Sandspit by 14:00` | Revises the plan. |
| `10:00 Amal distress engine failed` | Writes a distress note. |
| `11:00 Amal all-clear` | Calls it off. |
| `11:15 Amal slows to 1` | States a lower speed, in whole knots, for the rest of the trip. |
| `13:30 Amal lands Sandspit` | Writes the landing report. |
| `06:00 lost Amal until 08:00` | A boat or station is out of touch with everyone. |
| `06:00 lost Amal Kalpa until 08:00` | Two boats or stations can't reach each other. |
| `18:00 bulletin` | Prints the lists as they stand then. There has to be one. |

## Slowing

A crew whose boat is crippled can state a lower speed. Her later reports on that trip have it, and a station whose last news is one of those draws a smaller area:

      Area       69 squares, after 3h30m at up to 1 knot

That lasts until she could have reached a beach at the lower speed. She may then have landed unheard and left on her next trip, so the area goes back to her declared speed. The Area line gives the speed that was used.

## Runners

A runner who is home sets out whenever his station's list has an entry for his beach. That's the beach where the boat's last news has her landing, or else bound for. He asks the boats that are ashore there, and brings back their landing reports and all that they carry, which often clears the list. If he didn't find her, her entry says so. A line after the entries shows each runner who is out:

      Asked      not ashore at Sandspit at 13:51
      ...
    RUNNER Bike left Kalpa for Sandspit at 14:11, back at 14:51

NOTES.md has the finer rules, for runners and for everything else.

## Limits

- A slowed boat's area goes back to her declared speed once she could have reached a beach, since she may have landed unheard and left again. So a crippled boat near a beach soon has the area that she'd have had without slowing.
- A lost boat's distress note stands for good, since only she can call it off. It takes room in every radio that hears it, and can keep another boat's news from getting ashore.
- A runner makes no routine rounds. News can wait at his beach, even a distress note, until his station lists a boat for that beach.
- A radio that's full of notes drops one by its age and whether it's ashore, whatever its words. A newer "net fouled" can push out an older "sinking".
- Radios are taken never to lose their counts or reuse a number, and the simulated ones never do. If one did, as after a restart, stations and boats could take its new reports for old news, or its new trip for one that had landed.

Most runs take seconds at most, but these are still slow:

- Hundreds of boats that are close together and have roomy radios take a long time, since each really carries all the others' news.
- Days in harbor aren't skipped while a boat at sea stays within range of that harbor.
- Days cost more for a while as radios that hold thousands of reports fill up. With memory 4000, 1,600 invented days took 37 seconds on one machine, where 400 took 6.

## What's proved

The compiler proves the statements in this section for every input, whatever order the reports come in. They're about one boat, station or runner at a time. That the simulated network delivers what they say, and that the bulletin prints what a station knows, is only tested.

### The three promises

SPEC.md makes three promises, and each is proved.

1. **Only a landing report from the same trip closes that trip.** A station closes a trip when, and only when, it receives that report, and nothing reopens it.
2. **Routine news never displaces an unresolved distress note.** It never pushes a note out of a boat's memory or keeps one out, unless it calls off that very note. A station that has received a note lists that trip in distress until it hears the note called off.
3. **If reports are accurate and the boat stays within her stated speed, her true square is inside the marked area.** That holds for every boat on a station's list. It still holds if she kept to that speed until she landed at a beach that the station knows, and is now no further from her reported position than her declared speed allows. This takes the stated speed to be no more than the declared one, which is proved of every report that a boat writes.

### The rest

A report is *superseded* when a later one from the same trip stands in for it, as a new check-in does for the last. A distress note is *called off* by a later all-clear or a landing from the same trip. It's *ashore* once a station has it, or a later note from that trip. A landing is ashore once a station has closed its trip. So is an all-clear, or once a station has it, or a later note or all-clear from that trip.

**Boats**

- **What she writes.** Each thing that her crew enters, and each check-in at sea, makes one report of the matching kind, and nothing else does. It has her present trip and plan, the position that her radio was given, her stated and declared speeds and the next serial number.
- **Slowing.** Each trip begins at her declared speed, and only slowing changes the stated one. Slowing writes a check-in with the same trip and plan. So it closes no trip, calls off no distress and doesn't change when she's due.
- **What she passes on.** Her broadcast has all that she carries, her last landing, and her other reports that aren't superseded. So she repeats her distress note until she writes another or calls it off. Nothing is made up or altered.
- **What she tells a station.** Each call has her last landing and her other reports that aren't superseded. After a call, she has given that station, then or earlier, every report that she carries and all her landing reports. Nothing is made up or altered.
- **Distress at sea.** She keeps another crew's note unless she knows it to be called off, she holds or has just heard a later note from that trip, or she's full of notes that rank as high.
- **Which notes she keeps.** Notes that she doesn't know to be ashore rank above those that she does. Within each group, the newest come first. She holds no note that she knows to be called off. But a note may be called off, or be ashore, without her knowing.
- **Head starts.** A landing or an all-clear ranks as six hours fresher until she knows it to be ashore, and then by when it was written.
- **All-clears.** Whatever she knows, she drops or refuses another crew's all-clear only for a report that supersedes it, or as the least urgent in a full memory. A station's answer never makes her drop an all-clear or a landing.
- **Memory.** She never carries more than she has room for, or a report twice, or a report along with one that supersedes it. She refuses or drops news that still matters only when she's full, and then only the least urgent, as NOTES.md ranks it.
- **What she remembers.** She never forgets what a station told her, or a landing or an all-clear that she heard, whatever room she has. She then drops and refuses a landed trip's check-ins and notes, and a trip's notes from before its all-clear. She treats no other note as called off. She takes a note, a landing or an all-clear to be ashore when, and only when, a station has told her so.
- **Carriers.** When she takes in news, she adds herself to the end of its carriers. If she's named there already, the list is cut back to her.

**Stations**

- **The list.** Of the trips that it has heard of, a station lists exactly those that are in distress, or are open and past the time in their latest known plan. Each is listed once, with that plan, any standing distress note and the boat's last news, which is her latest report on any trip. Distress comes first, and then those due the longest ago.
- **The area.** A boat's area comes from her own last news, and from no other boat's. The speed that's used is the stated one until the minute after she could have reached a beach at it, and then the declared one. Each row's span of columns has exactly the area's squares on the chart. That the area is no larger than that speed calls for is only tested.
- **What it tells a boat.** Once it has answered her call, it has told her, then or earlier, of every trip that it has closed, and of each other trip's latest distress note or all-clear. An answer has nothing else.
- **Agreement.** A station marks for passing on exactly what's news to it. Once two stations have each received all that the other passed on, they know the same of every trip and of runners' visits, and their lists have the same entries. This takes them to know the same beaches, and radios never to reuse a number.

**Runners**

- **When one is wanted.** A station says that its list has an entry for a beach exactly when it does. This too takes radios never to reuse a number.
- **What he brings.** After he asks a boat, he has been given, then or earlier, every report that she carries and all her landing reports. When he's back he hands over all that he copied on that round, unaltered, with himself as the last carrier, and says at which beach he asked and when.
- **Visits.** A station keeps each beach's latest visit. An entry shows it when, and only when, it's to that entry's beach and later than its last news was written. Hearing of a visit changes nothing else, so it closes no trip, calls off no distress and shrinks no area.
- **A boat that he found.** Once a station has the landing reports of all the trips that she began before a visit, it never says that she wasn't ashore at that visit. This takes her clock to be right. That the landings always reach a station before the visit does is only tested.

## What's only tested

The tests try these on chosen and random scenarios, so they could still miss a case.

- **The network works as described.** It finds who is in range, gives each boat her true position and each station every beach, and delivers what's said or passed on. A station takes a boat's news before it answers her, and a boat is handed a minute's news at once. On invented fleets, every listed boat is inside her area, the named carriers really met in that order, and linked stations agree. With ample memory, the lists match a separate model.
- **The network's shortcuts change no answer.** It hands a boat only the news that could change her memory, leaves out whole cycles of an idle harbor's swaps and calls, and passes each report once to each station. In random stories and harbors, every memory and station matches those of a plain network, in which everything is said every minute.
- **Runners make their rounds by the rules.** The tests cover when they set out, which boats they ask, their place within a minute, and which of two copies is kept. In random stories with broken links, no station says that a boat wasn't ashore where she was. With runners added, invented fleets pass the same tests as without.
- **Slowing is safe across the network.** In random stories where crews slow, land unheard and sail again, every listed boat is inside her area. One boat's slowing changes nothing on any list but her own speed and area, so it doesn't change what's carried ashore either.
- **A distress note has the crew's words,** and a boat stops repeating her own superseded reports.
- **An area is no larger than the speed in its Area line calls for,** and that line says whether it runs off the chart. Once a slowed boat's area goes back to her declared speed, it has squares that she couldn't have reached.
- **Ties are settled the same way each time.** Of two equally urgent reports, the one held longest is dropped. Stations put boats that are due in the same minute in the same order.
- **A search begins where NOTES.md says that it should.**
- **A season's running time grows in step with its length,** apart from the slow runs under Limits. That's tested with small, roomy and mixed radios, with missing landing reports, and with a busy runner and an idle one. A day of 400 boats at one beach takes seconds, and so does one of 160 stations. Days in harbor add next to nothing.
- **Scenarios are read and invented correctly,** and bulletins have the right words, rows and maps. The example above is one of the tests.

## What's checked as it runs

The proofs cover calls that return, and don't rule out a panic. The program stops if a number leaves its range, an area's center is off the chart, a boat is made to leave while at sea, to act while ashore or to slow to a speed that isn't lower, or a runner to set out while he's out or come back at the wrong time. A scenario that asks for one of those is refused as it's read.

## The code

- The nodes' rules are in `boat`, `memory`, `station` and `runner`, in src/. They use `report`, `ledger`, `catalog`, `visits`, `watchlist` and `area`, and know nothing of the simulation.
- `boat_hearing` has what a boat does with others' news and what's promised of it, and `boat_proofs` only helps the prover. `station_guarantees` has what's proved over a station's whole life.
- The simulation begins in `network`, whose `run_minute` gives the order of a minute. `scenario` and `track` say what really happens, `fleet` sails the boats, and `contacts` and `blackout` say who can hear whom.
- Its shortcuts are in `swaps`, `harbor` and `shore`. The rest of src/ reads, invents and prints.
- Each module's tests are beside it. Whole scenarios and their bulletins are in src/stories/, by subject, and the scripts in test/ time the built program.

To check a change, run `stet prove --thorough` and then `stet test --thorough --scripts`.
