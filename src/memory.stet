// The limited memory in which a boat carries other boats' news.
import ./report { News, Report, Trip, is_as_urgent, makes_obsolete, renews, resolves }
import ./roll { Roll }

pub type Memory {
  pub readonly capacity: Size,
  pub readonly held: List<News>,
  pub readonly landed: Roll = Roll {},
}
  claim @held.size <= @capacity
  // No room is wasted, so a memory is only ever full of news that still matters.
  claim every news in @held { not is_cleared_by(@landed, news.report) }
  claim every news in @held { @held.count(other => other.report == news.report) == 1 }
  claim every news in @held {
    every other in @held { not makes_obsolete(other.report, news.report) }
  }

pub fn Memory.new(capacity: Size) -> Memory {
  claim result.capacity == capacity and result.held.is_empty()
  claim every trip: Trip { not result.landed.has(trip) }

  Memory { capacity, held: [] }
}

// Whether this report, or one that stands in for it, is already held. A landing report is
// still worth carrying once it's on the roll, since some station may be cut off from the rest.
pub fn Memory.knows(self, report: Report) -> Bool {
  claim result == is_redundant(report, self)

  @held.any(news => news.report == report or news.report.supersedes(report))
    or (report.kind is not :landing(_) and @landed.has(report.trip))
}

pub spec fn is_redundant(report: Report, memory: Memory) -> Bool {
  is_cleared_by(memory.landed, report)
    or any kept in memory.held { kept.report == report or makes_obsolete(kept.report, report) }
}

pub spec fn is_cleared_by(landed: Roll, report: Report) -> Bool {
  report.kind is :check_in | :distress(_) | :all_clear and landed.has(report.trip)
}

// The memory holds this distress note, a later one from that trip or what resolved it. Or else the
// trip has landed, or all the room is taken by distress notes that are no older.
pub spec fn accounts_for(memory: Memory, distress: Report) -> Bool {
  is_full_of_distress = memory.held.size == memory.capacity and every kept in memory.held {
    kept.report.kind is :distress(_) and kept.report.fix.at >= distress.fix.at
  }

  is_full_of_distress or memory.landed.has(distress.trip) or any kept in memory.held {
    renews(kept.report, distress) or resolves(kept.report, distress)
  }
}

// Keeps the news in place of whatever it supersedes. If that's one too many, the least urgent is
// dropped, which may be the news that has just come.
pub fn Memory.keep(edit self, news: News) {
  // Routine news never displaces a distress note, unless it resolves that very note.
  claim every note in old @held {
    if note.report.kind is :distress(_) and news.report.kind is not :distress(_) {
      @held.has(note) or resolves(news.report, note.report)
    }
  }

  // A distress note is never turned away for the sake of routine news.
  claim if news.report.kind is :distress(_) { accounts_for(self, news.report) }
  claim every note in old @held {
    if note.report.kind is :distress(_) { accounts_for(self, note.report) }
  }

  // News that still matters is dropped only from a full memory, and only if it's the least urgent.
  claim every earlier in old @held {
    @held.has(earlier)
      or makes_obsolete(news.report, earlier.report)
      or is_outranked(earlier.report, self)
  }

  claim is_redundant(news.report, old self) or @held.has(news) or is_outranked(news.report, self)

  // A second copy changes nothing, so the first goes on naming its carriers.
  claim if is_redundant(news.report, old self) { @held == old @held }

  // Nothing is made up or altered.
  claim every kept in @held { kept == news or (old @held).has(kept) }
  claim @capacity == old @capacity and identical(@landed, old @landed)

  if @knows(news.report) { return }
  @held.retain(earlier => not news.report.supersedes(earlier.report))
  @held.push(news)
  if @held.size > @capacity and @held.find_min_by(kept => kept.report.urgency()) is some(least) {
    _ = @held.remove(least)
  }
}

// Takes in a station's roll, and drops the positions and distress notes of the trips on it.
pub fn Memory.forget_landed(edit self, landed: Roll) {
  claim takes_in_roll(old self, landed, self)

  @landed.merge(landed)
  @held.retain(news => news.report.kind is :landing(_) or not landed.has(news.report.trip))
}

// Landing reports stay, and so does all the news of trips that aren't on the roll.
pub spec fn takes_in_roll(before: Memory, landed: Roll, after: Memory) -> Bool {
  after.capacity == before.capacity
    and after.held == before.held.filter(news => not is_cleared_by(landed, news.report))
    and every trip: Trip {
      after.landed.has(trip) == (before.landed.has(trip) or landed.has(trip))
    }
}

pub spec fn is_outranked(report: Report, memory: Memory) -> Bool {
  memory.held.size == memory.capacity
    and every kept in memory.held { is_as_urgent(kept.report, report) }
}
