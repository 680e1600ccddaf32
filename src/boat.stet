// The rules that a participating boat follows: what it writes, what it keeps and what it passes on.
part boat_hearing, boat_proofs

import ./area { Fix }
import ./catalog { keeps_numbers }
import ./chart { Knots }
import ./clock { Minute }
import ./ledger { Ledger, Notice }
import ./memory { Memory, includes, is_already_known, is_outranked, stands, takes_in }
import ./report {
  BeachId, BoatId, Kind, News, Plan, Report, Trip, ends, is_called_off_or_landed,
  is_superseded_by_news, is_superseded_in_logbook, makes_obsolete, renews,
}

// What a crew enters in its radio.
pub type Action =
  | leave(beach: BeachId, due: Minute)
  | revise(beach: BeachId, due: Minute)
  | distress(Text)
  | all_clear
  | slow(Knots)
  | land(BeachId)

// A boat's own reports are its logbook, and take no room from the news that it carries for others.
// `speed` is the declared one, at which each trip begins.
// `written` is every report that it has ever written, `heard` is all that boats have told it, and
// `given` is all that it has told each station. Only claims read those three, and they aren't
// stored.
pub type Boat {
  pub readonly id: BoatId,
  pub readonly carried: Memory,
  pub readonly speed: Knots,
  serial: Int = 0,
  voyage: Voyage? = none,
  pub readonly landings: List<Report> = [],
  told: Map<BeachId, Bookmark> = Map(),
  written: ProofOnly<List<Report>> = proof_only([]),
  heard: ProofOnly<List<News>> = proof_only([]),
  given: ProofOnly<List<(BeachId, News)>> = proof_only([]),
}
  // Serial numbers count the reports, so a later report always has a higher one.
  claim @serial == @written.size
  claim every index, report in @written { report.serial == index + 1 }
  claim @landings == @written.filter(report => report.kind is :landing(_))
  // Any other report is forgotten only once the boat has written one that makes it obsolete.
  claim every report in @written {
    report.kind is :landing(_)
      or is_superseded_in_logbook(report, @written)
      or (@voyage is some(voyage) and voyage.reports.has(report))
  }
  claim if @voyage is some(voyage) {
    every report in voyage.reports {
      @written.has(report) and report.trip.boat == @id and report.trip.number == @landings.size + 1
    }
  }
  // She never states more than her declared speed.
  claim if @voyage is some(voyage) { voyage.speed <= @speed }
  claim every report in @written { report.speed <= report.declared_speed }
  claim every news in @carried.held() { news.report.trip.boat != @id }
  // Any landing or all-clear that it carries is in its ledger too.
  claim every kept in @carried.held() {
    every report: Report {
      if ends(kept.report, report) { @carried.ledger.clears(report) }
    }
  }
  // Whatever a boat does or hears, it loses no other crew's distress note. A later note from that
  // trip takes its place, and is ranked by its own time, even if a faulty clock made that earlier.
  claim every method {
    every note in old @carried.held() {
      if note.report.kind is :distress(_) {
        memory.accounts_for(@carried, note.report) or any later in @heard {
          is_backdated(later.report, note.report) and memory.accounts_for(@carried, later.report)
        }
      }
    }
  }
  claim every method except [hear] { @heard == old @heard }
  claim every method {
    @id == old @id and @speed == old @speed and @carried.capacity == old @carried.capacity
  }
  // Hearing and telling never write a report, or change the trip.
  claim every pub method except [act, check_in] {
    @written == old @written and @voyage == old @voyage
  }
  claim every method except [call_station] { identical(@told, old @told) and @given == old @given }
  claim every method { carries_on(self, old self) }
  // A station has been given whatever she would leave out of her next call to it.
  claim every station, bookmark in @told {
    has_had_all_before(bookmark, @landings, @carried, news => @given.has((station, news)))
  }

// How far someone has got with a boat's news: how many of her landings they've had, and the number
// that her memory would then have given its next report.
pub data Bookmark { landings: Size = 0, carried: Size = 0 }

// `was_given` holds for each landing before the bookmark, and all that's carried from before it.
pub spec fn has_had_all_before(
  bookmark: Bookmark,
  landings: [Report],
  carried: Memory,
  was_given: fn(News) -> Bool,
) -> Bool {
  bookmark.landings <= landings.size
    and bookmark.carried <= carried.catalog.next_number
    and (every index, report in landings {
      index >= bookmark.landings or was_given(News { report })
    })
    and every index, news in carried.held() {
      carried.catalog.cards[index].number >= bookmark.carried or was_given(news)
    }
}

// The same boat at a later time. Nothing is added before a bookmark that was made at the earlier
// one.
pub spec fn carries_on(boat: Boat, earlier: Boat) -> Bool {
  boat.id == earlier.id
    and earlier.landings.is_prefix_of(boat.landings)
    and keeps_numbers(boat.carried.catalog, earlier.carried.catalog)
}

pub spec fn all_carry_on(boats: [Boat], earlier: [Boat]) -> Bool {
  boats.size == earlier.size and every index, boat in boats { carries_on(boat, earlier[index]) }
}

spec fn is_backdated(later: Report, note: Report) -> Bool {
  later.kind is :distress(_) and makes_obsolete(later, note) and later.fix.at < note.fix.at
}

// The trip that's under way, with its stated speed and the reports that haven't been superseded.
type Voyage { plan: Plan, speed: Knots, troubles: List<Text> = [], reports: List<Report> = [] }

pub fn Boat.new(id: BoatId, speed: Knots, capacity: Size) -> Boat {
  claim result.id == id and result.speed == speed
  claim result.voyage is none and result.written.is_empty() and result.told.is_empty()
  claim result.carried.capacity == capacity and result.carried.held().is_empty()
  claim identical(result.carried.ledger, Ledger()) and result.heard.is_empty()
  claim result.given.is_empty()

  Boat { id, speed, carried: Memory(capacity) }
}

pub fn Boat.is_at_sea(self) -> Bool { @voyage is not none }

pub fn Boat.act(edit self, action: Action, fix: Fix) {
  require @is_at_sea() == (action is not :leave(_, _))
  require if action is :slow(speed) { @voyage is some(voyage) and speed < voyage.speed }

  // It writes one report, which says what the crew entered.
  claim writes(old self, self, fix)
  claim @written.last() is some(report) and records(report, action, old @voyage?.plan)
  claim if action is :land(_) { @voyage is none } else { @voyage?.plan == @written.last()?.plan }
  claim @written.last()?.speed == stated_speed(action, old self)
  claim action is :land(_) or @voyage?.speed == @written.last()?.speed
  claim identical(@carried, old @carried)

  if action is :leave(beach, due) {
    @voyage = Voyage { plan: Plan { beach, due }, speed: @speed }
  }

  edit voyage = @voyage else panic("the boat is at sea")
  match action {
    :leave(_, _) => @write(:check_in, fix)
    :revise(beach, due) => {
      voyage.plan = Plan { beach, due, is_revised: true }
      @write(:check_in, fix)
    }
    :distress(trouble) => {
      // The new note supersedes the last, so it repeats whatever is still wrong.
      voyage.troubles.push_unique(trouble)
      @write(:distress(voyage.troubles.join("; ")), fix)
    }
    :all_clear => {
      voyage.troubles.clear()
      @write(:all_clear, fix)
    }
    :slow(speed) => {
      voyage.speed = speed
      @write(:check_in, fix)
    }
    :land(beach) => @write(:landing(beach), fix)
  }
}

// A boat at sea keeps a fresh position ready for whoever passes.
pub fn Boat.check_in(edit self, fix: Fix) {
  claim if old @voyage is some(voyage) {
    writes(old self, self, fix)
      and @written.last() is some(report)
      and report.kind is :check_in
      and report.plan == voyage.plan
      and report.speed == voyage.speed
  } else {
    @written == old @written
  }

  claim @voyage?.plan == old @voyage?.plan and @voyage?.speed == old @voyage?.speed
  claim identical(@carried, old @carried)

  if @is_at_sea() { @write(:check_in, fix) }
}

fn Boat.write(edit self, take kind: Kind, fix: Fix) {
  edit voyage = @voyage else panic("only a boat at sea writes reports")
  @serial += 1
  trip = Trip { boat: @id, number: @landings.size + 1 }
  written = Report {
    trip,
    serial: @serial,
    fix,
    speed: voyage.speed,
    declared_speed: @speed,
    plan: voyage.plan,
    kind,
  }

  @written = proof_only(@written + [written])
  if written.kind is :landing(_) {
    @voyage = none
    @landings.push(written)
  } else {
    voyage.reports.retain(earlier => not written.supersedes(earlier))
    voyage.reports.push(written)
  }
}

// One more report is written, with this position and the boat's declared speed. Its trip is the one
// after those that the boat has landed from.
spec fn writes(before: Boat, after: Boat, fix: Fix) -> Bool {
  after.written.last() is some(report)
    and after.written == before.written + [report]
    and report.trip.boat == before.id
    and report.trip.number == before.written.count(earlier => earlier.kind is :landing(_)) + 1
    and report.fix == fix
    and report.declared_speed == before.speed
}

spec fn records(report: Report, action: Action, earlier_plan: Plan?) -> Bool {
  Report { kind, plan, .. } = report
  match action {
    :leave(beach, due) => kind is :check_in and plan == Plan { beach, due, is_revised: false }
    :revise(beach, due) => kind is :check_in and plan == Plan { beach, due, is_revised: true }
    :distress(_) => kind is :distress(_) and plan == earlier_plan
    :all_clear => kind is :all_clear and plan == earlier_plan
    :slow(_) => kind is :check_in and plan == earlier_plan
    :land(beach) => kind == :landing(beach) and plan == earlier_plan
  }
}

// Each trip begins at the declared speed, and only slowing changes it.
spec fn stated_speed(action: Action, before: Boat) -> Knots? {
  match action {
    :leave(_, _) => before.speed
    :slow(lower) => lower
    else => before.voyage?.speed
  }
}

// Her last landing and her present trip.
pub fn Boat.own_news(self) -> List<News> {
  claim tells_own(self, result) and makes_nothing_up(self, result)

  var own = copy @landings.last_items(1)
  if @voyage is some(voyage) { own.extend(voyage.reports) }
  own.map(report => News { report })
}

// What a passing boat is told.
pub fn Boat.broadcast(self) -> List<News> {
  claim tells_own(self, result) and makes_nothing_up(self, result)
  claim every news in @carried.held() { result.has(news) }

  @own_news() + @carried.held()
}

pub fn Boat.bookmark(self) -> Bookmark {
  claim result == Bookmark { landings: @landings.size, carried: @carried.catalog.next_number }

  Bookmark { landings: @landings.size, carried: @carried.catalog.next_number }
}

// Her landings since the bookmark, and what she carries that she has taken in since.
pub fn Boat.news_since(self, bookmark: Bookmark) -> List<News> {
  claim catches_up(self, bookmark, result)
  claim every news in result {
    @carried.held().has(news) or (@landings.has(news.report) and news.carriers.is_empty())
  }

  @landings[bookmark.landings..].map(report => News { report }) + @carried.since(bookmark.carried)
}

pub spec fn catches_up(boat: Boat, bookmark: Bookmark, told: [News]) -> Bool {
  memory.tells_since(boat.carried, bookmark.carried, told)
    and every index, report in boat.landings {
      index < bookmark.landings or told.has(News { report })
    }
}

// A station is told of every landing since the boat last called it, so a landing report that was
// lost on the way leaves its trip open only until then. It already has what she carried then.
pub fn Boat.call_station(edit self, station: BeachId) -> List<News> {
  // By now the station has been given all that she carries, and all her landings.
  claim every news in @carried.held() { @given.has((station, news)) }
  claim every report in @landings { @given.has((station, News { report })) }
  claim @given == old @given + result.map(news => (station, news))

  claim tells_own(self, result) and makes_nothing_up(self, result)
  claim catches_up(self, (old @told).get(station) else Bookmark {}, result)
  claim every other: BeachId {
    @told.get(other) == if other == station { @bookmark() } else { (old @told).get(other) }
  }

  claim identical(@carried, old @carried)

  told = @own_news() + @news_since(@told.get(station) else Bookmark {})
  @told[station] = @bookmark()
  @given = proof_only(@given + told.map(news => (station, news)))
  told
}

// Her last landing, and her other reports that aren't obsolete. Those include a distress note,
// until the crew writes another, gives the all-clear or lands.
spec fn tells_own(boat: Boat, told: [News]) -> Bool {
  (if boat.landings.last() is some(landing) { includes(told, landing) })
    and every report in boat.written {
      report.kind is :landing(_)
        or is_superseded_in_logbook(report, boat.written)
        or includes(told, report)
    }
}

spec fn makes_nothing_up(boat: Boat, told: [News]) -> Bool {
  every news in told {
    boat.carried.held().has(news) or (boat.written.has(news.report) and news.carriers.is_empty())
  }
}

// Takes in a station's answer to her call.
pub fn Boat.hear_notices(edit self, notices: [Notice]) {
  claim takes_in(old @carried, notices, :station, @carried)

  // Nothing that a station says makes her drop what could end a search at another.
  claim every news in old @carried.held() {
    if news.report.kind is :all_clear | :landing(_) { @carried.held().has(news) }
  }

  // Once a station has closed a trip, its landing never ranks above news that was written later.
  claim every landing: Report {
    if landing.kind is :landing(_) and notices.has(:landed(landing.trip)) {
      every later: Report {
        later.fix.at <= landing.fix.at or not ledger.ranks_as_high(landing, later, @carried.ledger)
      }
    }
  }

  @carried.learn(notices, :station)
}
