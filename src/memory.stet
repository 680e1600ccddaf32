// The limited memory in which a boat carries other boats' news.
import ./catalog { Card, Catalog, keeps_numbers }
import ./ledger { Ledger, Notice, Source, is_extended_by, ranks_as_high }
import ./report {
  News, Report, Trip, Urgency, is_called_off, is_superseded_by_news, makes_obsolete, renews,
}

pub type Memory {
  pub readonly capacity: Size,
  pub readonly catalog: Catalog,
  pub readonly ledger: Ledger,
}
  claim @catalog.held.size <= @capacity
  claim is_tidy(@catalog.held, @ledger)
  claim is_ranked(@catalog, @ledger)
  claim every method { keeps_numbers(@catalog, old @catalog) }

spec fn is_ranked(catalog: Catalog, ledger: Ledger) -> Bool {
  every index, news in catalog.held { catalog.cards[index].urgency == ledger.urgency(news.report) }
}

// No room is wasted, so a memory is only ever full of news that still matters.
spec fn is_tidy(held: [News], ledger: Ledger) -> Bool {
  every news in held {
    not ledger.clears(news.report)
      and copies(held, news.report) == 1
      and not is_superseded_by_news(news.report, held)
  }
}

pub fn Memory.new(capacity: Size) -> Memory {
  claim result.capacity == capacity and result.held().is_empty()
  claim identical(result.ledger, Ledger())

  Memory { capacity, catalog: Catalog(), ledger: Ledger() }
}

// In the order that it was taken in.
pub fn Memory.held(self) -> [News] { @catalog.held }

pub fn Memory.room(self) -> Size { @capacity - @held().size }

// How urgent the next report to be dropped is, or none if nothing is held.
pub fn Memory.least_urgency(self) -> Urgency? {
  @catalog.cards[try @catalog.least_urgent()].urgency
}

// What it has taken in since its catalog's next number was `number`, and still holds.
pub fn Memory.since(self, number: Size) -> [News] {
  claim tells_since(self, number, result)
  claim every news in result { @held().has(news) }

  @held()[@catalog.position_of(number)..]
}

pub spec fn tells_since(memory: Memory, number: Int, told: [News]) -> Bool {
  every index, news in memory.held() {
    memory.catalog.cards[index].number < number or told.has(news)
  }
}

// Whether this report, or one that stands in for it, is already held, or the ledger clears it.
pub fn Memory.knows(self, report: Report) -> Bool {
  claim result == is_already_known(report, @held(), @ledger)

  is_known(report, @catalog, @ledger)
}

fn is_known(report: Report, catalog: Catalog, ledger: Ledger) -> Bool {
  claim result == is_already_known(report, catalog.held, ledger)

  ledger.clears(report)
    or catalog.find(report.trip, kept => kept == report or kept.supersedes(report)) is not none
}

// The ledger clears it, or `held` has it or one that supersedes it.
pub spec fn is_already_known(report: Report, held: [News], ledger: Ledger) -> Bool {
  ledger.clears(report) or includes(held, report) or is_superseded_by_news(report, held)
}

// The memory holds this distress note or a later one from that trip. Or else the note is known to
// be called off, or all the room is taken by distress notes that rank as high.
pub spec fn accounts_for(memory: Memory, distress: Report) -> Bool {
  is_outranked(distress, memory)
    or memory.ledger.clears(distress)
    or any kept in memory.held() { renews(kept.report, distress) }
}

// Keeps the news in place of whatever it supersedes, and then drops the least urgent of what
// doesn't fit. All that's heard at one time has to come in one call, since any of it may free some
// room, or show that a distress note has been called off.
pub fn Memory.keep(edit self, heard: [News]) {
  spec known = old @held() + heard

  // Routine news never displaces a distress note, unless it resolves that very note.
  claim if every news in heard { news.report.kind is not :distress(_) } {
    every note in old @held() {
      if note.report.kind is :distress(_) { @held().has(note) or is_called_off(note.report, heard) }
    }
  }

  // A distress note that stands is never dropped or turned away, except for others that stand.
  claim every note in known {
    if note.report.kind is :distress(_) and stands(note.report, known) {
      accounts_for(self, note.report)
    }
  }

  claim holds_nothing_superseded(self, known)

  // News that still matters is dropped only from a full memory, and only if it's the least urgent.
  claim every earlier in old @held() {
    @held().has(earlier) or is_outranked(earlier.report, self) or any news in heard {
      makes_obsolete(news.report, earlier.report)
        and (@held().has(news) or is_outranked(news.report, self))
    }
  }

  claim every news in heard {
    is_already_known(news.report, old @held(), old @ledger)
      or is_superseded_by_news(news.report, heard)
      or includes(@held(), news.report)
      or is_outranked(news.report, self)
  }

  // A second copy changes nothing, so the first goes on naming its carriers.
  claim if every news in heard { is_already_known(news.report, old @held(), old @ledger) } {
    @held() == old @held()
  }

  // Nothing is made up or altered.
  claim every kept in @held() {
    (old @held()).has(kept)
      or (heard.has(kept) and not is_already_known(kept.report, old @held(), old @ledger))
  }

  claim @capacity == old @capacity and identical(@ledger, old @ledger)

  merge(edit @catalog, heard, @ledger)

  // Nothing supersedes a note that stands, so only lack of room can lose it.
  prove every note in known {
    if note.report.kind is :distress(_) and stands(note.report, known) {
      @ledger.clears(note.report) or includes(@catalog.held, note.report)
    }
  }

  drop_least_urgent(edit @catalog, @capacity, @ledger)
}

// Leaves one copy of each report that still matters, however many that is.
fn merge(edit catalog: Catalog, heard: [News], ledger: Ledger) {
  proved require is_tidy(catalog.held, ledger), is_ranked(catalog, ledger)

  claim is_tidy(catalog.held, ledger) and is_ranked(catalog, ledger)
  claim is_merge(old catalog.held, heard, ledger, catalog.held)
  claim keeps_numbers(catalog, old catalog)

  for index, news in heard {
    invariant is_tidy(catalog.held, ledger) and is_ranked(catalog, ledger)
    invariant is_merge(old catalog.held, heard[..index], ledger, catalog.held)
    invariant keeps_numbers(catalog, old catalog)

    if is_known(news.report, catalog, ledger) { continue }
    drop_superseded(edit catalog, news.report, ledger)
    prove every kept in catalog.held { copies(catalog.held, kept.report) == 1 }
    prove copies(catalog.held, news.report) == 0
    catalog.push(news, ledger.urgency(news.report))
  }
}

fn drop_superseded(edit catalog: Catalog, later: Report, ledger: Ledger) {
  proved require is_ranked(catalog, ledger)

  claim is_ranked(catalog, ledger) and keeps_numbers(catalog, old catalog)
  claim catalog.held == (old catalog.held).filter(news => not makes_obsolete(later, news.report))

  while catalog.find(later.trip, report => later.supersedes(report)) is some(position) {
    invariant catalog.held.filter(news => not makes_obsolete(later, news.report))
      == (old catalog.held).filter(news => not makes_obsolete(later, news.report))

    catalog.remove(position)
  }
}

// All the news is there or has a stand-in, nothing is made up, and a repeat changes nothing.
spec fn is_merge(before: [News], heard: [News], ledger: Ledger, after: [News]) -> Bool {
  (every earlier in before {
    after.has(earlier) or is_superseded_by_news(earlier.report, after)
  })
    and (every news in heard { is_already_known(news.report, after, ledger) })
    and (every kept in after {
      before.has(kept) or (heard.has(kept) and not is_already_known(kept.report, before, ledger))
    })
    and (if every news in heard { is_already_known(news.report, before, ledger) } {
      after == before
    })
    and if every news in heard { news.report.kind is not :distress(_) } {
      count_distress(after) <= count_distress(before)
    }
}

fn drop_least_urgent(edit catalog: Catalog, capacity: Size, ledger: Ledger) {
  proved require is_ranked(catalog, ledger)

  claim is_ranked(catalog, ledger) and keeps_numbers(catalog, old catalog)
  claim catalog.held.size == min((old catalog.held).size, capacity)
  claim is_most_urgent_part(catalog.held, old catalog.held, capacity, ledger)

  while catalog.held.size > capacity and catalog.least_urgent() is some(least) {
    invariant is_ranked(catalog, ledger) and keeps_numbers(catalog, old catalog)
    invariant is_most_urgent_part(catalog.held, old catalog.held, capacity, ledger)

    catalog.remove(least)
  }
}

// What's left out is no more urgent than what's kept, so if the distress notes fit, they all stay.
spec fn is_most_urgent_part(part: [News], whole: [News], capacity: Int, ledger: Ledger) -> Bool {
  (if whole.size <= capacity { part == whole })
    and (every kept in part { whole.has(kept) })
    and (every report: Report { copies(part, report) <= copies(whole, report) })
    and (every news in whole {
      part.has(news) or every kept in part { ranks_as_high(kept.report, news.report, ledger) }
    })
    and if count_distress(whole) <= capacity {
      count_distress(part) <= capacity and every note in whole {
        if note.report.kind is :distress(_) { part.has(note) }
      }
    }
}

spec fn copies(held: [News], report: Report) -> Int { held.count(other => other.report == report) }

spec fn count_distress(held: [News]) -> Int { held.count(news => news.report.kind is :distress(_)) }

pub spec fn includes(known: [News], report: Report) -> Bool {
  any news in known { news.report == report }
}

// A note that's refused as called off supersedes nothing, so an all-clear from before it may stay.
pub spec fn holds_nothing_superseded(memory: Memory, known: [News]) -> Bool {
  every kept in memory.held() {
    every later in known {
      if makes_obsolete(later.report, kept.report) {
        kept.report.kind is :all_clear and memory.ledger.clears(later.report)
      }
    }
  }
}

// As far as `known` goes, the crew hasn't called this note off or written another.
pub spec fn stands(distress: Report, known: [News]) -> Bool {
  not is_called_off(distress, known) and every later in known {
    if renews(later.report, distress) { later.report.serial == distress.serial }
  }
}

// Enters the notices in the ledger, and drops the news that it then clears.
pub fn Memory.learn(edit self, notices: [Notice], source: Source) {
  claim takes_in(old self, notices, source, self)

  @ledger.add(notices, source)
  for done, notice in notices {
    invariant is_up_to_date_except(notices[done..], @catalog, @ledger)
    invariant uncleared(@catalog.held, @ledger) == uncleared(old @catalog.held, @ledger)
    invariant keeps_numbers(@catalog, old @catalog)

    drop_cleared(edit @catalog, notice.trip(), @ledger)
    rank_again(edit @catalog, notice.trip(), @ledger)
  }

  // Nothing that's cleared is left, so what remains is as tidy as it was.
  prove @catalog.held == uncleared(old @catalog.held, @ledger)
  prove every news in @catalog.held { copies(@catalog.held, news.report) == 1 }
}

// A notice only changes what the ledger says of its own trip.
spec fn is_up_to_date_except(notices: [Notice], catalog: Catalog, ledger: Ledger) -> Bool {
  every index, news in catalog.held {
    (any notice in notices { notice.trip() == news.report.trip })
      or (not ledger.clears(news.report)
        and catalog.cards[index].urgency == ledger.urgency(news.report))
  }
}

spec fn uncleared(held: [News], ledger: Ledger) -> [News] {
  held.filter(news => not ledger.clears(news.report))
}

fn drop_cleared(edit catalog: Catalog, trip: Trip, ledger: Ledger) {
  claim is_part_of(catalog, old catalog)
  claim uncleared(catalog.held, ledger) == uncleared(old catalog.held, ledger)
  claim every news in catalog.held { news.report.trip != trip or not ledger.clears(news.report) }

  while catalog.find(trip, report => ledger.clears(report)) is some(position) {
    invariant is_part_of(catalog, old catalog)
    invariant uncleared(catalog.held, ledger) == uncleared(old catalog.held, ledger)

    catalog.remove(position)
  }
}

// Whatever is left has the card that it had.
spec fn is_part_of(catalog: Catalog, before: Catalog) -> Bool {
  catalog.next_number == before.next_number and every index, card in catalog.cards {
    any was, old_card in before.cards {
      old_card == card and before.held[was] == catalog.held[index]
    }
  }
}

fn rank_again(edit catalog: Catalog, trip: Trip, ledger: Ledger) {
  claim is_ranked_again(catalog, old catalog, (old catalog).positions_for(trip), ledger)

  positions = catalog.positions_for(trip)
  for position in positions {
    catalog.set_urgency(position, ledger.urgency(catalog.held[position].report))
  }
}

// The cards at these positions have the urgency that the ledger gives, and nothing else changes.
spec fn is_ranked_again(catalog: Catalog, before: Catalog, at: [Size], ledger: Ledger) -> Bool {
  catalog.held == before.held
    and catalog.next_number == before.next_number
    and every index, card in before.cards {
      urgency = if at.has(index) { ledger.urgency(before.held[index].report) } else { card.urgency }
      catalog.cards[index] == Card { ..card, urgency }
    }
}

pub spec fn takes_in(before: Memory, notices: [Notice], source: Source, after: Memory) -> Bool {
  after.capacity == before.capacity
    and is_extended_by(before.ledger, notices, source, after.ledger)
    and after.held() == uncleared(before.held(), after.ledger)
}

pub spec fn is_outranked(report: Report, memory: Memory) -> Bool {
  memory.held().size == memory.capacity
    and every kept in memory.held() { ranks_as_high(kept.report, report, memory.ledger) }
}
