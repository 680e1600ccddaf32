# Last News of a Boat

Fishing boats carry each other's check-ins ashore. Landing stations combine them to decide who is overdue, and where a search should begin. `lastnews` has the rules for both kinds of node, and runs them on a simulated network.

Build it with `stet build`, and then:

    tmp/main run scenarios/one-day.txt
    tmp/main invent --seed 5 --boats 12 --days 2 | tmp/main run --truth

`run` prints each station's overdue list, with a map of every boat's possible area:

    OVERDUE Bela, trip 1, due at Sandspit by 13:30 (revised), 0h15m late
      Last news  checked in at 11:24 in square 23,7
                 carried by Cora; reached Mutwal at 12:26
      Search     begin in square 23,7 and work toward Sandspit (18,1)
      Area       300 squares, after 2h21m at up to 4 knots, and more beyond the chart

`--rows` lists the marked squares in place of the map, and `--truth` adds where the boats really are. `invent` prints a new scenario. The exit code is 1 for a mistake in a scenario, and 2 for a bad option or a failure to read or write.

## Scenarios

A square is one nautical mile, written `COLUMN,ROW` from `1,1` in the northwest, and the coast is along the top. A time is `05:30`, or `05:30+1` on the next day. A name is one word, and is declared before it's used. Each boat's lines are in order of time. A line that starts with `#` is a comment.

| Line | Meaning |
|-|-|
| `chart 36 16` | The columns and rows. This comes first. |
| `range boats 2 shore 4` | Radio range in miles, to a boat and to a station. These are the defaults. |
| `station Kalpa 4,1` | A beach with a landing station. There has to be one. |
| `beach Sandspit 18,1` | A beach without one. |
| `boat Amal from Kalpa speed 4 memory 3` | Its stated speed in knots, and how many reports it can carry for others. |
| `boat Bela from Kalpa speed 5 opts out` | A crew that sends and carries nothing. |
| `05:00 Amal leaves for Kalpa by 16:00` | Begins a trip, with its return plan. |
| `09:00 Amal at 14,9` | Where it really is. It sails straight between such points, and stays at the last. |
| `09:30 Amal plans Sandspit by 14:00` | Revises the plan. |
| `10:00 Amal distress engine failed` | Writes a distress note. |
| `11:00 Amal all-clear` | Calls it off. |
| `13:30 Amal lands Sandspit` | Writes the landing report. |
| `06:00 lost Amal until 08:00` | A boat or station is out of touch with everyone. |
| `06:00 lost Amal Kalpa until 08:00` | Two boats or stations can't reach each other. |
| `18:00 bulletin` | Prints the lists as they stand then. There has to be one. |

## What's proved

These hold for any reports, arriving in any order.

- **Closing a trip.** A station closes a trip when, and only when, it receives a landing report from that trip. Nothing reopens it.
- **Distress at sea.** Routine news never pushes a distress note out of a carrier's memory, or keeps one out, unless it's that trip's own later all-clear or landing. A station's roll of landed trips clears only those trips' notes, and has only trips that it has closed.
- **Distress ashore.** A station keeps a distress note until it receives a later distress note, all-clear or landing from that trip.
- **The list.** Of the trips on its files, a station lists exactly those that are in distress, or are open and past the time in the latest plan that it has.
- **The area.** Each area comes from a position and speed that the boat reported. If the position was right, and the boat is no further from it than that speed allows, its true square is in the area. Each row's span of columns has exactly the area's squares on the chart.
- **Memory.** It never holds more than its capacity. Apart from superseded reports and those of landed trips, it drops news only when it's full, and then only what ranks lowest.

## What's only tested

- How routine news is ranked and superseded, and what a boat writes and passes on.
- That stations which have shared their news agree, however it was repeated or reordered.
- The simulated network. On invented fleets, every listed boat is inside its area, the named carriers really met in that order, and with ample memory the lists match a separate model.
- Reading and inventing scenarios, and the printed words, rows and maps.

## The code

The nodes' rules are in src/: `boat`, `memory` and `station`, with `report`, `roll` and `area`. They know nothing of the simulation, which is `scenario`, `track` and `network`. The rest reads, invents and prints.
