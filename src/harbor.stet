// Boats that are ashore, and hear only each other. Nobody there writes a report, so each minute's
// memories follow from the last's, and sooner or later they repeat. They needn't ever stand still,
// since equally urgent reports take turns. Once they have repeated, whole cycles can be left out.
//
// That only holds while a harbor's contacts stay the same and its boats learn nothing. So it's
// broken up by anything that could change those, and forms again after that minute's swap.
import ./boat { Boat, all_carry_on }
import ./clock { Minute }
import ./fleet { Fleet }
import ./groups
import ./report { News }
import ./scenario { Scenario }

// All the fleet's harbors, which go by their first members. `harbor_of` has each boat's, and
// `outside` has the boats that aren't in one. `last_swap` is the minute of the fleet's latest swap.
pub type Harbors {
  pub readonly outside: List<Size>,
  by_first_member: Map<Size, Harbor> = Map(),
  harbor_of: List<Size?>,
  last_swap: Int = -1,
}

pub fn Harbors.new(boats: Size) -> Harbors {
  Harbors { outside: List.filled_by(boats, index => index), harbor_of: List.filled(boats, none) }
}

// A paused boat neither swaps nor says anything to a station, and her memory may be out of date.
pub fn Harbors.is_paused(self, index: Size) -> Bool {
  @harbor_of[index] is some(id) and @by_first_member[id].is_paused()
}

pub fn Harbors.unpaused(self) -> List<Size> {
  var boats = copy @outside
  for _, harbor in @by_first_member {
    if not harbor.is_paused() { boats.extend(harbor.members) }
  }

  boats
}

// Breaks up the harbors that a boat leaves now, or all of them if a contact was lost or regained.
pub fn Harbors.begin_minute(edit self, edit fleet: Fleet, now: Minute, have_outages_changed: Bool) {
  claim all_carry_on(fleet.boats, old fleet.boats)

  ended = @by_first_member.filter_map((id, harbor) => {
    if have_outages_changed or harbor.until == now { id } else { none }
  })

  for id in ended { @break_up(edit fleet, id) }
}

// Breaks up this boat's harbor, if she's in one. Its boats are added to the end of `outside`.
pub fn Harbors.disturb(edit self, edit fleet: Fleet, index: Size) {
  claim all_carry_on(fleet.boats, old fleet.boats)

  if @harbor_of[index] is some(id) { @break_up(edit fleet, id) }
}

// Brings this boat's memory up to date, and leaves her harbor as it is.
pub fn Harbors.catch_up(edit self, edit fleet: Fleet, index: Size) {
  claim all_carry_on(fleet.boats, old fleet.boats)

  if @harbor_of[index] is some(id) { @by_first_member[id].catch_up(edit fleet, @last_swap) }
}

pub fn Harbors.catch_up_all(edit self, edit fleet: Fleet) {
  claim all_carry_on(fleet.boats, old fleet.boats)

  for _, edit harbor in @by_first_member { harbor.catch_up(edit fleet, @last_swap) }
}

// Pauses the harbors that have begun to repeat, and forms new ones.
pub fn Harbors.after_swap(edit self, fleet: Fleet, story: Scenario, now: Minute) {
  @last_swap = now
  for _, edit harbor in @by_first_member {
    if not harbor.is_paused() { harbor.watch(fleet.boats, now) }
  }

  @form(fleet, story, now)
}

// Boats that are in touch, directly or through others, make a harbor if none of them is at sea.
fn Harbors.form(edit self, fleet: Fleet, story: Scenario, now: Minute) {
  boats = fleet.boats
  var grouped = Set<Size>()
  for first in @outside {
    if boats[first].is_at_sea() or not grouped.add(first) { continue }
    members = groups.linked_group(first, member => {
      fleet.neighbors(member).filter(other => grouped.add(other))
    })

    if members.any(index => boats[index].is_at_sea()) { continue }
    for index in members { @harbor_of[index] = first }
    until = members.filter_map(index => story.crew(boats[index].id).next_entry(now)?.at).min()
    @by_first_member[first] = Harbor(members, until, boats, now)
  }

  @outside.retain(index => @harbor_of[index] is none)
}

fn Harbors.break_up(edit self, edit fleet: Fleet, id: Size) {
  claim all_carry_on(fleet.boats, old fleet.boats)

  var harbor = @by_first_member.swap_remove(id) else panic("a member's harbor exists")
  harbor.catch_up(edit fleet, @last_swap)
  for index in harbor.members { @harbor_of[index] = none }
  @outside.extend(harbor.members)
}

// `members` are positions in the fleet, and `until` is when the first of them next leaves, if any
// does.
//
// `sample` is how they stood at `sampled_at`. It's replaced after twice as long each time, which
// finds a cycle of any length. Once `cycle` is known, the boats stay as they were at `sampled_at`.
type Harbor {
  members: List<Size>,
  until: Minute?,
  first_numbers: List<Size>,
  sample: List<Holding> = [],
  sampled_at: Int,
  patience: Size = 1,
  cycle: Size? = none,
}

// Reports from before the harbor began can only be dropped, so it's enough to count them.
type Holding { size: Size, recent: List<News> }

fn Harbor.new(take members: List<Size>, until: Minute?, boats: [Boat], now: Minute) -> Harbor {
  first_numbers = members.map(index => boats[index].carried.catalog.next_number)
  var harbor = Harbor { members, until, first_numbers, sampled_at: now }
  harbor.sample = harbor.holdings(boats)
  harbor
}

fn Harbor.holdings(self, boats: [Boat]) -> List<Holding> {
  List.filled_by(@members.size, at => {
    memory = boats[@members[at]].carried
    Holding { size: memory.held().size, recent: memory.since(@first_numbers[at]) }
  })
}

// Whether its boats' swaps are being left out. So are their calls' reports, since the stations in
// range have been told the whole cycle.
fn Harbor.is_paused(self) -> Bool { @cycle is not none }

// Looks for a repeat, after the swap at `now`.
fn Harbor.watch(edit self, boats: [Boat], now: Minute) {
  require not @is_paused()

  holdings = @holdings(boats)
  if holdings == @sample {
    @cycle = now - @sampled_at
    @sampled_at = now
  } else if now - @sampled_at == @patience {
    (@sample, @sampled_at, @patience) = (holdings, now, 2 * @patience)
  }
}

// Brings its boats to where they'd be after the swap at `minute`, leaving out whole cycles.
fn Harbor.catch_up(edit self, edit fleet: Fleet, minute: Int) {
  cycle = @cycle else return
  swaps_owed = (minute - replace(edit @sampled_at, minute)) % cycle
  for _ in 0..swaps_owed { _ = fleet.swap_news(@members) }
}
