# Reviews

## 2027-01-08, of ae43abf

I found no wrong answer, and two inputs that take minutes where seconds would do.

**What I tried**
- 1,600 random stories, against a separate model written from NOTES.md and the code. They had small memories, lost contacts, runners, slowing and several entries in one minute. All of the 89,846 entries matched, leaving out their rows and maps, and every listed boat was inside her area.
- The largest chart, speed, memory and date. Notes in several scripts, names such as `bulletin` and `until`, CR LF, broken lines, an empty scenario and one given twice. Bad options, a folder as input, a full disk, and `invent` piped into `run`.
- Running time, with up to 400 boats, 365 days, 80 stations and 1,000 reports of memory.

### Bugs

**1. With roomy radios, a season's running time grows much faster than its length.**

    tmp/main invent --days 60 | sed -E 's/memory [0-9]+/memory 1000/' | tmp/main run --rows

This is the usual fleet of 12 boats. It should take seconds, and twice as long for twice the days, since NOTES.md says "A season's running time grows in step with its length", and two tickets required that. It took over four minutes:

| Days | 10 | 20 | 40 | 60 |
|-|-|-|-|-|
| As invented, with memory 2 to 6 | 0.5 s | 0.9 s | 1.6 s | 2.2 s |
| With memory 1000 | 3.8 s | 20 s | 100 s | 263 s |

Forty days took 25 s with memory 100, and 48 s with memory 200. Anyone who asks what ample memory would change runs such a scenario.

**2. A coast with many stations takes minutes for one day.**

    {
      echo 'chart 800 20'
      for i in $(seq 80); do
        echo "station S$i $((i * 10 - 5)),1
        boat B$i from S$i speed 4 memory 3
        05:00 B$i leaves for S$i by 16:00
        08:00 B$i at $((i * 10 - 5)),9
        12:00 B$i at $((i * 10 - 5)),9
        15:00 B$i lands S$i"
      done
      echo '18:00 bulletin'
    } | tmp/main run --rows

Each station has one boat, no boats meet and no link is lost. It should take seconds, as a day of 100 invented boats takes 0.9 s, and nothing limits the number of stations. It gave the right answer after 120 s. With 20 stations it took 0.4 s, and with 40 it took 5.6 s. With 80 stations and just one boat, it still took 16 s.

### For the owner to decide

Each of these follows NOTES.md, and could hurt a crew.

**A crippled boat's area jumps to its full size.** This is NOTES.md's open question. Here the area is 61 squares at 1 knot at 12:00, and 567 squares at 5 knots at 12:01, where the ticket on slowing keeps it at 1 knot. The new area is also far larger than safety needs: it allows 15 miles, when she could at best have just reached Kalpa, about 3 miles off.

    chart 60 60
    station Kalpa 30,1
    boat Amal from Kalpa speed 5 memory 2
    08:00 Amal leaves for Kalpa by 18:00
    09:00 Amal at 30,5
    09:00 Amal distress engine failed
    09:00 Amal slows to 1
    09:01 lost Amal until 23:00
    12:00 bulletin
    12:01 bulletin

**A distress note can lie on a beach all day, though a runner serves that beach.** Bela lands at 10:00 with Amal's note. Kalpa has heard of neither trip, so Bike never goes, and at 23:00 it says "no boat is known to be overdue". Should a runner also make routine rounds?

    chart 30 12
    station Kalpa 1,1
    beach Sandspit 20,1
    boat Amal from Sandspit speed 4 memory 2
    boat Bela from Sandspit speed 4 memory 2
    runner Bike from Kalpa to Sandspit minutes 20
    05:00 Amal leaves for Sandspit by 10:00
    07:00 Amal at 20,8
    07:00 Amal distress sinking
    06:00 Bela leaves for Sandspit by 11:00
    08:00 Bela at 20,8
    10:00 Bela lands Sandspit
    23:00 bulletin

**A newer distress note pushes out an older one, and leaves no sign.** With room for one report, Cora passes Amal ("sinking" at 07:00) and then Bela ("net fouled" at 08:00), and lands. Kalpa lists only Bela. The ticket on old notes chose this order.

## 2027-01-08, of 4d4d21c

The code is as it was in the review above, so its bugs still stand. I looked where that review didn't, and found no wrong answer, and one more input that takes minutes where seconds would do.

**What I tried**
- Rows, maps, rulers, counts of squares, "beyond the chart", and the Truth and UNLISTED lines, in 1,500 random stories on charts from 1 by 1 to 200 by 83. All 11,133 entries and 8,297 maps matched a separate calculation. It took each entry's last news and speed as printed, and checked that position against the boat's true track.
- The same stories with the boats' lines interleaved, moved three days later, without their earlier bulletins, and without `--truth`. Nothing changed that shouldn't.
- A scenario cut short at every byte, reached through a link or a pipe, and a bulletin piped back in. Closed input and output. Joiners, emoji and odd spaces in notes, and names such as `#7` and `05:00`. A note with a left-to-right or right-to-left mark is refused, with its line number.
- Seasons of 100 and 400 days with `--truth`, 48 runners, everyone in range, a position for each minute of every trip, or a station or link down throughout. Time grew about in step with length, and the most memory was 211 MB. The exception was one trip of 400 days with four new distress notes a day, which took 11 s, against 0.9 s for 100 days. No real boat has such a trip, so I don't count it.
- Up to 800 boats that share one beach.

### Bug

**3. A crowded beach takes minutes for one day, even with small memories, and even when nobody sails.**

    {
      echo 'chart 20 30
      station Kalpa 10,1'
      for i in $(seq 400); do
        echo "boat B$i from Kalpa speed 5 memory 3
        05:00 B$i leaves for Kalpa by 16:00
        10:00 B$i at $((i % 20 + 1)),$((i / 20 + 4))
        15:00 B$i lands Kalpa"
      done
      echo '18:00 bulletin'
    } | tmp/main run --rows

One cooperative sails from one beach, and everyone is home on time. It should take seconds, as a day of 400 invented boats takes 13 s. It gave the right answer, that no boat is overdue, after 134 s. With 50, 100 and 200 boats it took 0.8 s, 4.3 s and 22 s.

Days in harbor should cost next to nothing, since nobody moves or writes a report. With the bulletin a day later, at `18:00+1`, 200 boats took 90 s in place of 22 s. With it a week later, 100 boats took 85 s in place of 4.3 s.

### For the owner to decide

Each of these follows NOTES.md. The first two leave a late boat off the list, and the third could start a needless search.

**A lost boat's note takes a carrier's room for good.** Bela sinks, so she never lands or gives the all-clear, and nobody ashore can end her note. Kalpa has had it for 30 days, and has told Cora so. Cora still keeps it, and brings no news of Amal, whom she lay beside for two hours. Amal is six hours late and isn't listed. Without Bela's distress line, she is. Each such loss takes one more place in every radio that hears of it. Should a station be able to retire a note, or should one that's long been ashore give way to routine news?

    chart 30 12
    station Kalpa 1,1
    beach Sandspit 20,1
    boat Amal from Sandspit speed 4 memory 1
    boat Bela from Kalpa speed 4 memory 1
    boat Cora from Kalpa speed 6 memory 1
    05:00 Bela leaves for Kalpa by 12:00
    05:30 Bela at 1,2
    05:30 Bela distress sinking
    06:00 lost Bela until 00:00+99
    05:00+30 Amal leaves for Sandspit by 12:00+30
    09:00+30 Amal at 12,8
    06:30+30 Cora leaves for Kalpa by 14:00+30
    09:00+30 Cora at 12,8
    11:00+30 Cora at 12,8
    13:30+30 Cora lands Kalpa
    18:00+30 bulletin

**A landing that the station already has shuts out the only news of a late boat.** Bela lands at Kalpa at 06:00, and Kalpa tells Cora that the trip is closed. That report still outranks any ordinary check-in written before noon, so Cora again brings no news of Amal, who isn't listed. Without Bela's two timed lines, she is. Should a landing lose its six hours' head start once a station has it? Use the first six lines above, and then:

    01:00 Bela leaves for Kalpa by 07:00
    06:00 Bela lands Kalpa
    05:00 Amal leaves for Sandspit by 12:00
    09:00 Amal at 12,8
    06:30 Cora leaves for Kalpa by 14:00
    09:00 Cora at 12,8
    11:00 Cora at 12,8
    13:30 Cora lands Kalpa
    18:00 bulletin

**Calling one station can make a boat drop the all-clear that another needs.** Mutwal is cut off, and has Amal in distress. Cora carries Amal's all-clear, but calls Kalpa on the way, is told that the trip is closed, and drops it. She isn't given the landing report in its place. She then lands at Mutwal, which goes on listing "engine failed" for a boat that's safe ashore. Without `12:00 Cora at 4,3`, the distress is called off there, and Amal is only overdue.

    chart 30 12
    station Kalpa 1,1
    station Mutwal 20,1
    boat Amal from Mutwal speed 6 memory 3
    boat Cora from Kalpa speed 6 memory 3
    00:00 lost Kalpa Mutwal until 23:00
    05:00 Amal leaves for Kalpa by 12:00
    05:10 Amal distress engine failed
    06:00 Amal at 20,6
    07:00 Amal all-clear
    09:00 Amal at 8,8
    11:00 Amal lands Kalpa
    05:00 Cora leaves for Mutwal by 18:00
    09:00 Cora at 8,8
    11:00 Cora at 8,8
    12:00 Cora at 4,3
    15:00 Cora lands Mutwal
    16:00 bulletin
