// The rules that a runner follows: when he's where, and what he brings back to his station.
import ./boat { Boat, Bookmark, catches_up, has_had_all_before }
import ./clock { Minute }
import ./report { BeachId, BoatId, News, RunnerId }
import ./station { Delivery }
import ./visits { Visit }

pub const max_minutes_each_way = 1440

pub type MinutesEachWay = Int where 1 <= it <= max_minutes_each_way

pub data Route { station: BeachId, beach: BeachId, minutes: MinutesEachWay }

// `copied` is how far he has got with each boat's news. His station has that much already, and
// copying it again would make each round slower as the season went on. `given` is all that has
// ever been put in his bag. Only claims read it, and it isn't stored.
pub type Runner {
  pub readonly id: RunnerId,
  pub readonly route: Route,
  pub readonly round: Round? = none,
  bag: List<News> = [],
  copied: Map<BoatId, Bookmark> = Map(),
  given: ProofOnly<List<News>> = proof_only([]),
}
  claim every method except [ask] { identical(@copied, old @copied) and @given == old @given }
  claim every method { @id == old @id and @route == old @route }

// He has been given whatever he would leave out if he asked this boat now.
pub spec fn has_kept_up(runner: Runner, boat: Boat) -> Bool {
  bookmark = runner.copied.get(boat.id) else Bookmark {}
  has_had_all_before(bookmark, boat.landings, boat.carried, news => runner.given.has(news))
}

// A round may end after the last minute that a scenario can have.
pub data Round { left_at: Minute, asks_at: Size, back_at: Size }

pub fn Runner.new(id: RunnerId, route: Route) -> Runner {
  claim result.id == id and result.route == route and result.round is none
  claim result.bag.is_empty() and result.copied.is_empty() and result.given.is_empty()

  Runner { id, route }
}

pub fn Runner.set_out(edit self, now: Minute) {
  require @round is none

  claim @round is some(round)
    and round.left_at == now
    and round.asks_at - round.left_at == @route.minutes
    and round.back_at - round.asks_at == @route.minutes
  claim @bag == old @bag

  @round = Round { left_at: now, asks_at: now + @route.minutes, back_at: now + 2 * @route.minutes }
}

// Asks one boat that's ashore at his beach.
pub fn Runner.ask(edit self, boat: Boat) {
  proved require has_kept_up(self, boat)

  // By now he has been given all that she carries, and all her landings.
  claim every news in boat.carried.held() { @given.has(news) }
  claim every report in boat.landings { @given.has(News { report }) }
  claim @given == old @given + @bag[(old @bag).size..]

  // He adds her landing reports and all that she carries, except for what he has copied before.
  claim @bag.size >= (old @bag).size and @bag[..(old @bag).size] == old @bag
  claim catches_up(boat, (old @copied).get(boat.id) else Bookmark {}, @bag)
  claim every other: BoatId {
    @copied.get(other) == if other == boat.id { boat.bookmark() } else { (old @copied).get(other) }
  }

  // Nothing is made up or altered.
  claim every news in @bag {
    (old @bag).has(news)
      or boat.carried.held().has(news)
      or (boat.landings.has(news.report) and news.carriers.is_empty())
  }

  claim @round == old @round

  last_visit = @copied.put(boat.id, boat.bookmark()) else Bookmark {}
  unseen = boat.news_since(last_visit)
  @given = proof_only(@given + unseen)
  @bag += unseen
}

// Returns all that he copied, in order, and when he asked. Of two copies of a report, a station
// keeps the first.
pub fn Runner.come_back(edit self, now: Minute) -> (List<Delivery>, Visit) {
  require @round?.back_at == now

  claim result.0.size == (old @bag).size
  claim every index, news in old @bag {
    Delivery { report, carriers, runner, station, at } = result.0[index]
    News { report, carriers } == news and runner == @id and station == @route.station and at == now
  }

  claim result.1.beach == @route.beach and (old @round)?.asks_at == result.1.at
  claim @round is none and @bag.is_empty()

  round = @round.take() else panic("he's out")
  deliveries = replace(edit @bag, []).map(news => {
    Delivery {
      report: news.report,
      carriers: news.carriers,
      runner: @id,
      station: @route.station,
      at: now,
    }
  })

  (deliveries, Visit { beach: @route.beach, at: round.asks_at })
}
