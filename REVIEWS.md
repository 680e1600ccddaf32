# Reviews

## 2027-01-08, of ae43abf

I found no wrong answer, and two inputs that take minutes where seconds would do.

**What I tried**
- 1,600 random stories, against a separate model written from NOTES.md and the code. They had small memories, lost contacts, runners, slowing and several entries in one minute. All of the 89,846 entries matched, leaving out their rows and maps, and every listed boat was inside her area.
- The largest chart, speed, memory and date. Notes in several scripts, names such as `bulletin` and `until`, CR LF, broken lines, an empty scenario and one given twice. Bad options, a folder as input, a full disk, and `invent` piped into `run`.
- Running time, with up to 400 boats, 365 days, 80 stations and 1,000 reports of memory.

### Bugs

**1. With roomy radios, a season's running time grows much faster than its length.**

    tmp/main invent --days 60 | sed -E 's/memory [0-9]+/memory 1000/' | tmp/main run --rows

This is the usual fleet of 12 boats. It should take seconds, and twice as long for twice the days, since NOTES.md says "A season's running time grows in step with its length", and two tickets required that. It took over four minutes:

| Days | 10 | 20 | 40 | 60 |
|-|-|-|-|-|
| As invented, with memory 2 to 6 | 0.5 s | 0.9 s | 1.6 s | 2.2 s |
| With memory 1000 | 3.8 s | 20 s | 100 s | 263 s |

Forty days took 25 s with memory 100, and 48 s with memory 200. Anyone who asks what ample memory would change runs such a scenario.

**2. A coast with many stations takes minutes for one day.**

    {
      echo 'chart 800 20'
      for i in $(seq 80); do
        echo "station S$i $((i * 10 - 5)),1
        boat B$i from S$i speed 4 memory 3
        05:00 B$i leaves for S$i by 16:00
        08:00 B$i at $((i * 10 - 5)),9
        12:00 B$i at $((i * 10 - 5)),9
        15:00 B$i lands S$i"
      done
      echo '18:00 bulletin'
    } | tmp/main run --rows

Each station has one boat, no boats meet and no link is lost. It should take seconds, as a day of 100 invented boats takes 0.9 s, and nothing limits the number of stations. It gave the right answer after 120 s. With 20 stations it took 0.4 s, and with 40 it took 5.6 s. With 80 stations and just one boat, it still took 16 s.

### For the owner to decide

Each of these follows NOTES.md, and could hurt a crew.

**A crippled boat's area jumps to its full size.** This is NOTES.md's open question. Here the area is 61 squares at 1 knot at 12:00, and 567 squares at 5 knots at 12:01, where the ticket on slowing keeps it at 1 knot. The new area is also far larger than safety needs: it allows 15 miles, when she could at best have just reached Kalpa, about 3 miles off.

    chart 60 60
    station Kalpa 30,1
    boat Amal from Kalpa speed 5 memory 2
    08:00 Amal leaves for Kalpa by 18:00
    09:00 Amal at 30,5
    09:00 Amal distress engine failed
    09:00 Amal slows to 1
    09:01 lost Amal until 23:00
    12:00 bulletin
    12:01 bulletin

**A distress note can lie on a beach all day, though a runner serves that beach.** Bela lands at 10:00 with Amal's note. Kalpa has heard of neither trip, so Bike never goes, and at 23:00 it says "no boat is known to be overdue". Should a runner also make routine rounds?

    chart 30 12
    station Kalpa 1,1
    beach Sandspit 20,1
    boat Amal from Sandspit speed 4 memory 2
    boat Bela from Sandspit speed 4 memory 2
    runner Bike from Kalpa to Sandspit minutes 20
    05:00 Amal leaves for Sandspit by 10:00
    07:00 Amal at 20,8
    07:00 Amal distress sinking
    06:00 Bela leaves for Sandspit by 11:00
    08:00 Bela at 20,8
    10:00 Bela lands Sandspit
    23:00 bulletin

**A newer distress note pushes out an older one, and leaves no sign.** With room for one report, Cora passes Amal ("sinking" at 07:00) and then Bela ("net fouled" at 08:00), and lands. Kalpa lists only Bela. The ticket on old notes chose this order.
