// Boats that are ashore, and hear only each other. Nobody there writes a report, so each minute's
// memories follow from the last's, and sooner or later they repeat. They needn't ever stand still,
// since equally urgent reports take turns. Once they have repeated, whole cycles can be left out.
import ./boat { Boat }
import ./clock { Minute }
import ./report { News }

// `members` are positions in the fleet, and `until` is when the first of them next leaves, if any
// does. A harbor only lasts while its contacts stay the same and its boats learn nothing.
//
// `sample` is how they stood at `sampled_at`. It's replaced after twice as long each time, which
// finds a cycle of any length. Once `cycle` is known, the boats stay as they were at `sampled_at`.
pub type Harbor {
  pub readonly members: List<Size>,
  pub readonly until: Minute?,
  first_numbers: List<Size>,
  sample: List<Holding> = [],
  sampled_at: Int,
  patience: Size = 1,
  cycle: Size? = none,
}

// Reports from before the harbor began can only be dropped, so it's enough to count them.
type Holding { size: Size, recent: List<News> }

pub fn Harbor.new(take members: List<Size>, until: Minute?, boats: [Boat], now: Minute) -> Harbor {
  first_numbers = members.map(index => boats[index].carried.catalog.next_number)
  var harbor = Harbor { members, until, first_numbers, sampled_at: now }
  harbor.sample = harbor.holdings(boats)
  harbor
}

fn Harbor.holdings(self, boats: [Boat]) -> List<Holding> {
  List.filled_by(@members.size, at => {
    memory = boats[@members[at]].carried
    Holding { size: memory.held.size, recent: memory.since(@first_numbers[at]) }
  })
}

// Whether its boats' swaps are being left out. So are their calls' reports, since the stations in
// range have been told the whole cycle.
pub fn Harbor.is_paused(self) -> Bool { @cycle is not none }

// Looks for a repeat, after the swap at `now`.
pub fn Harbor.watch(edit self, boats: [Boat], now: Minute) {
  require not @is_paused()

  holdings = @holdings(boats)
  if holdings == @sample {
    @cycle = now - @sampled_at
    @sampled_at = now
  } else if now - @sampled_at == @patience {
    (@sample, @sampled_at, @patience) = (holdings, now, 2 * @patience)
  }
}

// How many swaps bring its boats to where they'd be after the one at `minute`. The caller makes
// them.
pub fn Harbor.catch_up(edit self, minute: Int) -> Size {
  cycle = @cycle else return 0
  (minute - replace(edit @sampled_at, minute)) % cycle
}
