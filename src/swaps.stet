// Passes news between boats that are in range. Each broadcasts all that she carries, every minute,
// but most of that can't change what a listener keeps, and going through it would take longer the
// more that radios hold. So a listener is handed only the part that could, in the same order.
//
// This relies on the simulated clocks being right. A boat broadcasts after all of a minute's
// entries, so a report is more urgent than any that it supersedes and that isn't cleared.
import ./boat { Boat }
import ./ledger { Ledger, Notice }
import ./memory { Memory }
import ./report {
  BoatId, News, Report, Trip, Urgency, Tier, delivered_note_tier, routine_tier,
  undelivered_note_tier,
}
import ./swaps/acquaintances { Acquaintance, Acquaintances }

// Each boat has her acquaintances, by her position in the fleet. A boat with no more room than
// `small_memory` isn't among anyone's, and is heard in full every time.
pub type Swaps { acquaintances: List<Acquaintances>, small_memory: Size }

// What a boat repeats to every neighbor, every minute. That's all that she has if `is_whole`, and
// otherwise just her own news.
type Speech { news: List<News> = [], is_whole: Bool = false }

// One boat in range of a listener, as they stood before this minute's swap. `rest` is what she
// carries, unless she has said it all.
type Speaker { said: [News], rest: Backlog? }
type Backlog { carried: read Memory, acquaintance: Acquaintance }

// Going through this many reports is quicker than keeping track of who has heard them.
pub const usual_small_memory = 16

pub fn Swaps.new(boats: Size, small_memory: Size) -> Swaps {
  Swaps { acquaintances: List.filled(boats, Acquaintances()), small_memory }
}

// Each listener hears all of her neighbors, who have to be listeners too, before she chooses what
// to keep. Returns those who heard of a landing or an all-clear for the first time.
pub fn Swaps.run(
  edit self,
  edit boats: [Boat],
  listeners: [Size],
  neighbors: [List<Size>],
) -> List<Size> {
  in_company = listeners.filter(index => not neighbors[index].is_empty())
  if in_company.is_empty() { return [] }
  var speeches = List.filled(boats.size, Speech {})
  for index in in_company { speeches[index] = @speech_of(boats[index]) }
  heard = in_company.map(index => {
    speakers = neighbors[index].map(other => {
      said = speeches[other].news
      if speeches[other].is_whole { return Speaker { said, rest: none } }
      carried = boats[other].carried
      acquaintance = @acquaintances[index].meet(other, carried)
      Speaker { said, rest: Backlog { carried, acquaintance } }
    })

    worth_hearing(boats[index], speakers)
  })

  var learners = List<Size>()
  for turn, index in in_company {
    edit boat = boats[index]
    if heard[turn].any(news => is_lesson(news.report, boat)) { learners.push(index) }
    boat.hear(heard[turn])
    @acquaintances[index].note_crowding(boat.carried)
  }

  learners
}

fn Swaps.speech_of(self, boat: Boat) -> Speech {
  is_whole = boat.carried.capacity <= @small_memory
  Speech { news: if is_whole { boat.broadcast() } else { boat.own_news() }, is_whole }
}

// Gives a boat a station's answer. If that calls off a note, she may now take an all-clear that the
// note superseded, so what others carry of that trip no longer counts as heard.
pub fn Swaps.pass_notices(edit self, edit boats: [Boat], index: Size, notices: [Notice]) {
  for notice in notices {
    trip = notice.trip()
    if holds_note(boats[index].carried, trip) { @acquaintances[index].forget_trip(trip, boats) }
  }

  boats[index].hear_notices(notices)
}

fn holds_note(memory: Memory, trip: Trip) -> Bool {
  memory.catalog.positions_for(trip).any(position => memory.held[position].report.is_distress())
}

// `lessons` has the landings and all-clears that she is about to hear of for the first time, and
// `room` is the most that she'll have free once those have cleared what they end.
type Listener { boat: read Boat, lessons: Ledger = Ledger(), room: Size }

fn worth_hearing(boat: Boat, speakers: [Speaker]) -> List<News> {
  var listener = Listener { boat, room: boat.carried.room() }
  recent = first_copies(speakers, List.filled(speakers.size, []))
  for news in recent { listener.note_lesson(news.report) }
  again = speakers.map(speaker => speaker.rest.map(rest => listener.second_chances(rest)) else [])
  if again.all(positions => positions.is_empty()) { return listener.shortlist(recent) }
  listener.shortlist(first_copies(speakers, again))
}

// What the speakers say and what she hasn't heard from them, along with the reports at the
// positions that `again` has for each. Only the first copy of a report counts.
fn first_copies(speakers: [Speaker], again: [List<Size>]) -> List<read News> {
  from speakers

  var copies = FirstCopies {}
  for index, speaker in speakers {
    for news in speaker.said { copies.add(news) }
    rest = speaker.rest else continue
    for position in again[index] { copies.add(rest.carried.held[position]) }
    for news in rest.carried.since(rest.acquaintance.heard_below) { copies.add(news) }
  }

  copies.in_order
}

type FirstCopies { in_order: List<read News> = [], serials: Set<(BoatId, Int)> = Set() }

fn FirstCopies.add(edit self, news: read News) {
  from news

  if @serials.add((news.report.trip.boat, news.report.serial)) { @in_order.push(news) }
}

// Leaves out what she can't take, and what enough of the rest outranks to fill her memory, unless
// it has a lesson. Of equally urgent reports she keeps the last, so this starts from the end.
fn Listener.shortlist(self, heard: [read News]) -> List<News> {
  memory = @boat.carried
  var places = Places { count: memory.capacity }, chosen = List<read News>()
  for news in reverse heard {
    report = news.report
    if is_lesson(report, @boat) {
      chosen.push(news)
    } else if places.could_admit(report.urgency(is_ashore: false)) {
      urgency = memory.ledger.urgency(report)
      if places.could_admit(urgency) and @could_take(report) {
        places.admit(report, urgency)
        chosen.push(news)
      }
    }
  }

  var shortlist = List<News>()
  for news in reverse chosen {
    if is_lesson(news.report, @boat)
        or not places.has_outranked(memory.ledger.urgency(news.report)) {
      shortlist.push(news)
    }
  }

  shortlist
}

// The urgencies of the best reports so far, as many as a memory has places for. A trip's check-ins
// count once, and so do its other reports, since only the latest of each would be kept.
type Places { count: Size, best: Heap<Urgency> = Heap(), counted: Set<(Trip, Bool)> = Set() }

fn Places.could_admit(self, urgency: Urgency) -> Bool {
  @best.size < @count or (@best.peek() is some(least) and urgency > least)
}

fn Places.has_outranked(self, urgency: Urgency) -> Bool {
  @best.size == @count and @best.peek() is some(least) and least > urgency
}

fn Places.admit(edit self, report: Report, urgency: Urgency) {
  if not @counted.add((report.trip, report.kind is :check_in)) { return }
  @best.push(urgency, (a, b) => a < b)
  if @best.size > @count { @best.pop((a, b) => a < b) }
}

fn is_lesson(report: Report, boat: Boat) -> Bool {
  ledger.notice_in(report) is some(notice) and not boat.carried.ledger.has_heard(notice)
}

fn Listener.note_lesson(edit self, report: Report) {
  if ledger.notice_in(report) is some(notice) and not @boat.carried.ledger.has_heard(notice) {
    @lessons.add([notice], :boat)
    @room += @boat.carried.catalog.positions_for(report.trip).size
  }
}

fn Listener.could_take(self, report: Report) -> Bool {
  report.trip.boat != @boat.id and not @lessons.clears(report) and not @boat.carried.knows(report)
}

// The positions of the reports that she has heard from this speaker before, and may now keep.
fn Listener.second_chances(self, speaker: Backlog) -> List<Size> {
  ceiling = speaker.acquaintance.crowded_out_up_to else return []
  catalog = speaker.carried.catalog
  first_unheard = catalog.position_of(speaker.acquaintance.heard_below)
  var positions = List<Size>()
  for Band { tier, first, last } in as_ranked_by_others(@floor_after(speaker, ceiling), ceiling) {
    (low, high) = (Urgency { tier, minute: first }, Urgency { tier, minute: last })
    positions.append(catalog.positions_between(low, high))
  }

  positions.retain(at => at < first_unheard and @could_take(speaker.carried.held[at].report))
  positions.sorted()
}

// Once she has heard this speaker, she'll hold nothing less urgent than this. Her free room is
// filled from the speaker's reports, going down from the ceiling.
fn Listener.floor_after(self, speaker: Backlog, ceiling: Urgency) -> Urgency {
  memory = @boat.carried
  var floor = memory.least_urgency() else ceiling, room = @room
  if room == 0 { return floor }
  is_filled = speaker.carried.catalog.any_down_from(ceiling, position => {
    report = speaker.carried.held[position].report
    if @could_take(report) and memory.catalog.positions_for(report.trip).is_empty() {
      floor = min(floor, memory.ledger.urgency(report))
      room -= 1
    }

    room == 0
  })

  if is_filled { floor } else { Urgency { tier: routine_tier, minute: 0 } }
}

// The urgencies in one tier from the minute `first` to `last`.
type Band { tier: Tier, first: Int, last: Int }

// Where another boat may rank what this one ranks from `low` to `high`. They may differ on what's
// ashore, which moves routine news by its head start, and a note to the other tier of notes.
fn as_ranked_by_others(low: Urgency, high: Urgency) -> List<Band> {
  var bands = List<Band>()
  if low > high { return bands }
  (head_start, end) = (report.max_head_start, Int.max_value())
  if low.tier == routine_tier {
    last = if high.tier == routine_tier { high.minute + head_start } else { end }
    bands.push(Band { tier: routine_tier, first: low.minute - head_start, last })
  }

  if high.tier != routine_tier {
    (first, last) = if low.tier == high.tier { (low.minute, high.minute) } else { (0, end) }
    for tier in [delivered_note_tier, undelivered_note_tier] {
      bands.push(Band { tier, first, last })
    }
  }

  bands
}
