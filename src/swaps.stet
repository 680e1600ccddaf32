// Passes news between boats that are in range. Each broadcasts all that she carries, every minute,
// but most of that can't change what a listener keeps, and going through it would take longer the
// more that radios hold. So a listener is handed only the part that could, in the same order:
//
// 1. Her acquaintances say what she has heard before, and that's left out.
// 2. Second chances put back what she had no room for then, and may have now.
// 3. A shortlist leaves out what she can't take, or has no room for.
//
// This relies on the simulated clocks being right. A boat broadcasts after all of a minute's
// entries, so a report is more urgent than any that it supersedes and that isn't cleared.
import ./boat { Boat }
import ./contacts { Radio }
import ./ledger { Notice }
import ./memory { Memory }
import ./report { BoatId, News, Trip }
import ./swaps/acquaintances { Acquaintance, Acquaintances }
import ./swaps/listener { Listener, is_new_ending }
import ./swaps/second_chances { second_chances }
import ./swaps/shortlist { shortlist }

// Each boat has her acquaintances, by her position in the fleet. A boat with no more room than
// `small_memory` isn't among anyone's, and is heard in full every time.
pub type Swaps { acquaintances: List<Acquaintances>, small_memory: Size }

// What a boat repeats to every neighbor, every minute. That's all that she has if `is_whole`, and
// otherwise just her own news.
type Speech { news: List<News> = [], is_whole: Bool = false }

// One boat in range of a listener, as they stood before this minute's swap. `rest` is what she
// carries, unless she has said it all.
type Speaker { said: [News], rest: Carried? }
type Carried { memory: read Memory, acquaintance: Acquaintance }

// Going through this many reports is quicker than keeping track of who has heard them.
pub const usual_small_memory = 16

pub fn Swaps.new(boats: Size, small_memory: Size) -> Swaps {
  Swaps { acquaintances: List.filled(boats, Acquaintances()), small_memory }
}

// Each listener hears all of her neighbors, who have to be listeners too, before she chooses what
// to keep. Returns those who heard of a landing or an all-clear for the first time.
pub fn Swaps.run(edit self, edit boats: [Boat], listeners: [Size], radios: [Radio]) -> List<Size> {
  in_company = listeners.filter(index => not radios[index].neighbors.is_empty())
  if in_company.is_empty() { return [] }
  var speeches = List.filled(boats.size, Speech {})
  for index in in_company { speeches[index] = @speech_of(boats[index]) }
  heard = in_company.map(index => {
    speakers = radios[index].neighbors.map(other => {
      said = speeches[other].news
      if speeches[other].is_whole { return Speaker { said, rest: none } }
      memory = boats[other].carried
      acquaintance = @acquaintances[index].meet(other, memory)
      Speaker { said, rest: Carried { memory, acquaintance } }
    })

    worth_hearing(boats[index], speakers)
  })

  var learners = List<Size>()
  for turn, index in in_company {
    edit boat = boats[index]
    if heard[turn].any(news => is_new_ending(news.report, boat)) { learners.push(index) }
    boat.hear(heard[turn])
    @acquaintances[index].note_crowding(boat.carried)
  }

  learners
}

fn Swaps.speech_of(self, boat: Boat) -> Speech {
  is_whole = boat.carried.capacity <= @small_memory
  Speech { news: if is_whole { boat.broadcast() } else { boat.own_news() }, is_whole }
}

// Gives a boat a station's answer. If that calls off a note, she may now take an all-clear that the
// note superseded, so what others carry of that trip no longer counts as heard.
pub fn Swaps.pass_notices(edit self, edit boats: [Boat], index: Size, notices: [Notice]) {
  for notice in notices {
    trip = notice.trip()
    if holds_note(boats[index].carried, trip) { @acquaintances[index].forget_trip(trip, boats) }
  }

  boats[index].hear_notices(notices)
}

fn holds_note(memory: Memory, trip: Trip) -> Bool {
  memory.catalog.positions_for(trip).any(position => memory.held()[position].report.is_distress())
}

fn worth_hearing(boat: Boat, speakers: [Speaker]) -> List<News> {
  unheard = first_copies(speakers, again: List.filled(speakers.size, []))
  listener = Listener(boat, unheard)
  again = speakers.map(speaker => {
    rest = speaker.rest else return List<Size>()
    second_chances(listener, rest.memory, rest.acquaintance)
  })

  if again.all(positions => positions.is_empty()) { return shortlist(listener, unheard) }
  shortlist(listener, first_copies(speakers, again))
}

// What the speakers say and what she hasn't heard from them, along with the reports at the
// positions that `again` has for each. Only the first copy of a report counts.
fn first_copies(speakers: [Speaker], again: [List<Size>]) -> List<read News> {
  from speakers

  var copies = FirstCopies {}
  for index, speaker in speakers {
    for news in speaker.said { copies.add(news) }
    rest = speaker.rest else continue
    for position in again[index] { copies.add(rest.memory.held()[position]) }
    for news in rest.memory.since(rest.acquaintance.heard_below) { copies.add(news) }
  }

  copies.in_order
}

type FirstCopies { in_order: List<read News> = [], serials: Set<(BoatId, Int)> = Set() }

fn FirstCopies.add(edit self, news: read News) {
  from news

  if @serials.add((news.report.trip.boat, news.report.serial)) { @in_order.push(news) }
}
