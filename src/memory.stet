// The limited memory in which a boat carries other boats' news.
import ./catalog { Catalog }
import ./ledger { Ledger, Notice, Source, is_extended_by, ranks_as_high }
import ./report { News, Report, Trip, Urgency, makes_obsolete, renews, resolves }

// `held` is in the order that the news was taken in.
pub type Memory {
  pub readonly capacity: Size,
  pub readonly held: List<News>,
  pub readonly catalog: Catalog,
  pub readonly ledger: Ledger,
}
  claim @held.size <= @capacity
  claim is_tidy(@held, @ledger)
  claim describes(@catalog, @held, @ledger)
  claim every method { keeps_numbers(@held, @catalog, old @held, old @catalog) }

spec fn describes(catalog: Catalog, held: [News], ledger: Ledger) -> Bool {
  lists_trips(catalog, held)
    and every index, news in held { catalog.cards[index].urgency == ledger.urgency(news.report) }
}

spec fn lists_trips(catalog: Catalog, held: [News]) -> Bool {
  catalog.cards.size == held.size
    and every index, news in held { catalog.cards[index].trip == news.report.trip }
}

// News keeps its number, and what's taken in gets a new one. So whoever was told all that was held
// before has had everything that's now held with an old number.
spec fn keeps_numbers(held: [News], catalog: Catalog, earlier: [News], before: Catalog) -> Bool {
  catalog.next_number >= before.next_number
    and catalog.cards.size == held.size
    and before.cards.size == earlier.size
    and every index, card in catalog.cards {
      card.number >= before.next_number or any was, old_card in before.cards {
        old_card.number == card.number and earlier[was] == held[index]
      }
    }
}

// No room is wasted, so a memory is only ever full of news that still matters.
spec fn is_tidy(held: [News], ledger: Ledger) -> Bool {
  every news in held {
    not ledger.clears(news.report)
      and copies(held, news.report) == 1
      and not is_superseded(news.report, held)
  }
}

pub fn Memory.new(capacity: Size) -> Memory {
  claim result.capacity == capacity and result.held.is_empty()
  claim identical(result.ledger, Ledger())

  Memory { capacity, held: [], catalog: Catalog(), ledger: Ledger() }
}

pub fn Memory.room(self) -> Size { @capacity - @held.size }

// How urgent the next report to be dropped is, or none if nothing is held.
pub fn Memory.least_urgency(self) -> Urgency? {
  @catalog.cards[try @catalog.least_urgent()].urgency
}

// What it has taken in since its catalog's next number was `number`, and still holds.
pub fn Memory.since(self, number: Size) -> [News] {
  claim tells_since(self, number, result)
  claim every news in result { @held.has(news) }

  @held[@catalog.position_of(number)..]
}

pub spec fn tells_since(memory: Memory, number: Int, told: [News]) -> Bool {
  every index, news in memory.held {
    memory.catalog.cards[index].number < number or told.has(news)
  }
}

// Whether this report, or one that stands in for it, is already held, or the ledger clears it.
pub fn Memory.knows(self, report: Report) -> Bool {
  claim result == is_redundant(report, self)

  is_known(report, @held, @catalog, @ledger)
}

fn is_known(report: Report, held: [News], catalog: Catalog, ledger: Ledger) -> Bool {
  proved require describes(catalog, held, ledger)

  claim result == is_covered(report, held, ledger)

  ledger.clears(report) or catalog.positions_for(report.trip).any(position => {
    held[position].report == report or held[position].report.supersedes(report)
  })
}

pub spec fn is_redundant(report: Report, memory: Memory) -> Bool {
  is_covered(report, memory.held, memory.ledger)
}

spec fn is_covered(report: Report, held: [News], ledger: Ledger) -> Bool {
  ledger.clears(report) or includes(held, report) or is_superseded(report, held)
}

// The memory holds this distress note or a later one from that trip. Or else the note is known to
// be called off, or all the room is taken by distress notes that rank as high.
pub spec fn accounts_for(memory: Memory, distress: Report) -> Bool {
  is_outranked(distress, memory)
    or memory.ledger.clears(distress)
    or any kept in memory.held { renews(kept.report, distress) }
}

// Keeps the news in place of whatever it supersedes, and then drops the least urgent of what
// doesn't fit. All that's heard at one time has to come in one call, since any of it may free some
// room, or show that a distress note has been called off.
pub fn Memory.keep(edit self, heard: [News]) {
  spec known = old @held + heard

  // Routine news never displaces a distress note, unless it resolves that very note.
  claim if every news in heard { news.report.kind is not :distress(_) } {
    every note in old @held {
      if note.report.kind is :distress(_) { @held.has(note) or is_resolved(note.report, heard) }
    }
  }

  // A distress note that stands is never dropped or turned away, except for others that stand.
  claim every note in known {
    if note.report.kind is :distress(_) and stands(note.report, known) {
      accounts_for(self, note.report)
    }
  }

  claim holds_nothing_superseded(self, known)

  // News that still matters is dropped only from a full memory, and only if it's the least urgent.
  claim every earlier in old @held {
    @held.has(earlier) or is_outranked(earlier.report, self) or any news in heard {
      makes_obsolete(news.report, earlier.report)
        and (@held.has(news) or is_outranked(news.report, self))
    }
  }

  claim every news in heard {
    is_redundant(news.report, old self)
      or is_superseded(news.report, heard)
      or includes(@held, news.report)
      or is_outranked(news.report, self)
  }

  // A second copy changes nothing, so the first goes on naming its carriers.
  claim if every news in heard { is_redundant(news.report, old self) } { @held == old @held }

  // Nothing is made up or altered.
  claim every kept in @held {
    (old @held).has(kept) or (heard.has(kept) and not is_redundant(kept.report, old self))
  }

  claim @capacity == old @capacity and identical(@ledger, old @ledger)

  merge(edit @held, edit @catalog, heard, @ledger)
  drop_least_urgent(edit @held, edit @catalog, @capacity, @ledger)
}

// Leaves one copy of each report that still matters, however many that is.
fn merge(edit held: List<News>, edit catalog: Catalog, heard: [News], ledger: Ledger) {
  proved require is_tidy(held, ledger), describes(catalog, held, ledger)

  claim is_tidy(held, ledger) and describes(catalog, held, ledger)
  claim is_merge(old held, heard, ledger, held)
  claim keeps_numbers(held, catalog, old held, old catalog)

  for index, news in heard {
    invariant is_tidy(held, ledger) and describes(catalog, held, ledger)
    invariant is_merge(old held, heard[..index], ledger, held)
    invariant keeps_numbers(held, catalog, old held, old catalog)

    if is_known(news.report, held, catalog, ledger) { continue }
    drop_superseded(edit held, edit catalog, news.report, ledger)
    prove every kept in held { copies(held, kept.report) == 1 }
    prove copies(held, news.report) == 0
    held.push(news)
    catalog.push(news.report.trip, ledger.urgency(news.report))
  }
}

fn drop_superseded(edit held: List<News>, edit catalog: Catalog, later: Report, ledger: Ledger) {
  proved require describes(catalog, held, ledger)

  claim describes(catalog, held, ledger) and keeps_numbers(held, catalog, old held, old catalog)
  claim held == (old held).filter(news => not makes_obsolete(later, news.report))

  while catalog.positions_for(later.trip).first_where(at => later.supersedes(held[at].report))
      is some(position) {
    invariant held.filter(news => not makes_obsolete(later, news.report))
      == (old held).filter(news => not makes_obsolete(later, news.report))

    _ = held.remove(position)
    catalog.remove(position)
  }
}

// All the news is there or has a stand-in, nothing is made up, and a repeat changes nothing.
spec fn is_merge(before: [News], heard: [News], ledger: Ledger, after: [News]) -> Bool {
  (every earlier in before { after.has(earlier) or is_superseded(earlier.report, after) })
    and (every news in heard { is_covered(news.report, after, ledger) })
    and (every kept in after {
      before.has(kept) or (heard.has(kept) and not is_covered(kept.report, before, ledger))
    })
    and (if every news in heard { is_covered(news.report, before, ledger) } { after == before })
    and if every news in heard { news.report.kind is not :distress(_) } {
      count_distress(after) <= count_distress(before)
    }
}

fn drop_least_urgent(edit held: List<News>, edit catalog: Catalog, capacity: Size, ledger: Ledger) {
  proved require describes(catalog, held, ledger)

  claim describes(catalog, held, ledger)
  claim held.size == min((old held).size, capacity)
  claim is_most_urgent_part(held, old held, capacity, ledger)
  claim keeps_numbers(held, catalog, old held, old catalog)

  while held.size > capacity and catalog.least_urgent() is some(least) {
    invariant describes(catalog, held, ledger)
    invariant is_most_urgent_part(held, old held, capacity, ledger)
    invariant keeps_numbers(held, catalog, old held, old catalog)

    _ = held.remove(least)
    catalog.remove(least)
  }
}

// What's left out is no more urgent than what's kept, so if the distress notes fit, they all stay.
spec fn is_most_urgent_part(part: [News], whole: [News], capacity: Int, ledger: Ledger) -> Bool {
  (if whole.size <= capacity { part == whole })
    and (every kept in part { whole.has(kept) })
    and (every report: Report { copies(part, report) <= copies(whole, report) })
    and (every news in whole {
      part.has(news) or every kept in part { ranks_as_high(kept.report, news.report, ledger) }
    })
    and if count_distress(whole) <= capacity {
      count_distress(part) <= capacity and every note in whole {
        if note.report.kind is :distress(_) { part.has(note) }
      }
    }
}

spec fn copies(held: [News], report: Report) -> Int { held.count(other => other.report == report) }

spec fn count_distress(held: [News]) -> Int { held.count(news => news.report.kind is :distress(_)) }

pub spec fn includes(known: [News], report: Report) -> Bool {
  any news in known { news.report == report }
}

pub spec fn is_superseded(report: Report, known: [News]) -> Bool {
  any later in known { makes_obsolete(later.report, report) }
}

// A note that's refused as called off supersedes nothing, so an all-clear from before it may stay.
pub spec fn holds_nothing_superseded(memory: Memory, known: [News]) -> Bool {
  every kept in memory.held {
    every later in known {
      if makes_obsolete(later.report, kept.report) {
        kept.report.kind is :all_clear and memory.ledger.clears(later.report)
      }
    }
  }
}

pub spec fn is_resolved(distress: Report, known: [News]) -> Bool {
  any later in known { resolves(later.report, distress) }
}

// As far as `known` goes, the crew hasn't called this note off or written another.
pub spec fn stands(distress: Report, known: [News]) -> Bool {
  not is_resolved(distress, known) and every later in known {
    if renews(later.report, distress) { later.report.serial == distress.serial }
  }
}

// Enters the notices in the ledger, and drops the news that it then clears.
pub fn Memory.learn(edit self, notices: [Notice], source: Source) {
  claim takes_in(old self, notices, source, self)

  @ledger.add(notices, source)
  drop_cleared(edit @held, edit @catalog, notices, @ledger)
  rank_again(@held, edit @catalog, notices, @ledger)
}

// The ledger has changed, but only for the trips that the notices are about.
fn drop_cleared(edit held: List<News>, edit catalog: Catalog, notices: [Notice], ledger: Ledger) {
  proved require lists_trips(catalog, held)
  proved require every index, news in held {
    is_mentioned(news.report.trip, notices)
      or (not ledger.clears(news.report)
        and catalog.cards[index].urgency == ledger.urgency(news.report))
  }

  claim lists_trips(catalog, held) and keeps_numbers(held, catalog, old held, old catalog)
  claim held == (old held).filter(news => not ledger.clears(news.report))
  claim is_ranked_except(notices, catalog, held, ledger)

  for done, notice in notices {
    invariant lists_trips(catalog, held) and keeps_numbers(held, catalog, old held, old catalog)
    invariant is_ranked_except(notices, catalog, held, ledger)
    invariant held.filter(news => not ledger.clears(news.report))
      == (old held).filter(news => not ledger.clears(news.report))
    invariant every news in held {
      is_mentioned(news.report.trip, notices[done..]) or not ledger.clears(news.report)
    }

    while catalog.positions_for(notice.trip()).first_where(at => ledger.clears(held[at].report))
        is some(position) {
      invariant lists_trips(catalog, held) and keeps_numbers(held, catalog, old held, old catalog)
      invariant is_ranked_except(notices, catalog, held, ledger)
      invariant held.filter(news => not ledger.clears(news.report))
        == (old held).filter(news => not ledger.clears(news.report))
      invariant every news in held {
        is_mentioned(news.report.trip, notices[done..]) or not ledger.clears(news.report)
      }

      _ = held.remove(position)
      catalog.remove(position)
    }
  }
}

fn rank_again(held: [News], edit catalog: Catalog, notices: [Notice], ledger: Ledger) {
  proved require is_ranked_except(notices, catalog, held, ledger)

  claim describes(catalog, held, ledger) and has_same_numbers(catalog, old catalog)

  for done, notice in notices {
    positions = catalog.positions_for(notice.trip())
    for next, position in positions {
      invariant is_ranked_except(notices[done..], catalog, held, ledger)
      invariant every at in positions[..next] {
        catalog.cards[at].urgency == ledger.urgency(held[at].report)
      }

      catalog.set_urgency(position, ledger.urgency(held[position].report))
    }
  }
}

spec fn is_mentioned(trip: Trip, notices: [Notice]) -> Bool {
  any notice in notices { notice.trip() == trip }
}

spec fn is_ranked_except(
  notices: [Notice],
  catalog: Catalog,
  held: [News],
  ledger: Ledger,
) -> Bool {
  lists_trips(catalog, held) and every index, news in held {
    is_mentioned(news.report.trip, notices)
      or catalog.cards[index].urgency == ledger.urgency(news.report)
  }
}

spec fn has_same_numbers(catalog: Catalog, before: Catalog) -> Bool {
  catalog.next_number == before.next_number
    and catalog.cards.size == before.cards.size
    and every index, card in catalog.cards { card.number == before.cards[index].number }
}

pub spec fn takes_in(before: Memory, notices: [Notice], source: Source, after: Memory) -> Bool {
  after.capacity == before.capacity
    and is_extended_by(before.ledger, notices, source, after.ledger)
    and after.held == before.held.filter(news => not after.ledger.clears(news.report))
}

pub spec fn is_outranked(report: Report, memory: Memory) -> Bool {
  memory.held.size == memory.capacity
    and every kept in memory.held { ranks_as_high(kept.report, report, memory.ledger) }
}
