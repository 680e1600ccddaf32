// A memory's reports, indexed so that finding a few doesn't take longer the more that it holds.
import sorted { SortedMap }
import ./report { News, Report, Trip, Urgency }

// Reports are numbered as they're taken in.
pub data Card { number: Size, trip: Trip, urgency: Urgency }

// `held` is in the order that the news was taken in, and `cards` has one for each. The two indexes
// have their numbers, which don't change when an earlier card is removed.
pub type Catalog {
  pub readonly held: List<News>,
  pub readonly cards: List<Card>,
  pub readonly next_number: Size,
  by_trip: Map<Trip, List<Size>>,
  by_urgency: SortedMap<(Urgency, Size), ()>,
}
  claim @cards.size == @held.size
  claim every index, news in @held { @cards[index].trip == news.report.trip }
  claim every card in @cards { card.number < @next_number }
  claim every later in 0..@cards.size {
    every earlier in 0..later { @cards[earlier].number < @cards[later].number }
  }
  claim every card in @cards {
    @by_trip.get(card.trip) is some(numbers) and numbers.has(card.number)
  }
  claim every trip, numbers in @by_trip {
    every number in numbers {
      any card in @cards { card.number == number and card.trip == trip }
    }
  }
  claim @by_urgency.is_valid()
  claim every card in @cards { @by_urgency.has((card.urgency, card.number)) }
  claim every entry in @by_urgency.entries() {
    any card in @cards { (card.urgency, card.number) == entry.key }
  }
  claim every method { keeps_numbers(self, old self) }

// News keeps its number, and what's taken in gets a new one.
pub spec fn keeps_numbers(catalog: Catalog, before: Catalog) -> Bool {
  catalog.next_number >= before.next_number and every index, card in catalog.cards {
    card.number >= before.next_number or any was, old_card in before.cards {
      old_card.number == card.number and before.held[was] == catalog.held[index]
    }
  }
}

pub fn Catalog.new() -> Catalog {
  claim result.held.is_empty() and result.next_number == 0

  Catalog { held: [], cards: [], next_number: 0, by_trip: Map(), by_urgency: SortedMap.new() }
}

pub fn Catalog.push(edit self, news: News, urgency: Urgency) {
  spec card = Card { number: old @next_number, trip: news.report.trip, urgency }

  claim @held == old @held + [news] and @cards == old @cards + [card]
  claim @next_number == old @next_number + 1

  (number, trip) = (@next_number, news.report.trip)
  @next_number += 1
  @held.push(news)
  @cards.push(Card { number, trip, urgency })
  @by_trip.get_or_insert(trip, []).push(number)
  _ = @by_urgency.put((urgency, number), ())
}

pub fn Catalog.remove(edit self, position: Size) {
  require position < @cards.size

  claim @held == (old @held).without(position)
  claim @cards == (old @cards)[..position] + (old @cards)[position + 1..]
  claim @next_number == old @next_number

  _ = @held.remove(position)
  card = @cards.remove(position)
  edit numbers = @by_trip[card.trip]
  numbers.retain(number => number != card.number)
  if numbers.is_empty() { @by_trip.swap_remove(card.trip) }
  _ = @by_urgency.remove((card.urgency, card.number))
}

pub fn Catalog.set_urgency(edit self, position: Size, urgency: Urgency) {
  require position < @cards.size

  claim @held == old @held and @next_number == old @next_number
  claim every index, card in old @cards {
    @cards[index] == if index == position { Card { ..card, urgency } } else { card }
  }

  edit card = @cards[position]
  _ = @by_urgency.remove((card.urgency, card.number))
  card.urgency = urgency
  _ = @by_urgency.put((urgency, card.number), ())
}

// Where the cards with this number or a later one begin.
pub fn Catalog.position_of(self, number: Size) -> Size {
  claim result <= @cards.size
  claim every index, card in @cards { (index < result) == (card.number < number) }

  @cards.partition_point(card => card.number < number)
}

pub fn Catalog.positions_for(self, trip: Trip) -> List<Size> {
  claim every position in result { position < @cards.size }
  claim every index, card in @cards { result.has(index) == (card.trip == trip) }

  numbers = @by_trip.get(trip) else return []
  numbers.map(number => @position_of(number))
}

// The position of one of this trip's reports that passes the test.
pub fn Catalog.find(self, trip: Trip, is_wanted: fn(Report) -> Bool) -> Size? {
  claim if result is some(found) {
    found < @held.size and @held[found].report.trip == trip and is_wanted(@held[found].report)
  } else {
    every news in @held { news.report.trip != trip or not is_wanted(news.report) }
  }

  for number in try @by_trip.get(trip) {
    position = @position_of(number)
    if is_wanted(@held[position].report) { return position }
  }

  none
}

// The position of the least urgent card, or of the first if several tie.
pub fn Catalog.least_urgent(self) -> Size? {
  claim if result is some(least) {
    least < @cards.size and every card in @cards { @cards[least].urgency <= card.urgency }
  } else {
    @cards.is_empty()
  }

  (_, number) = (try @by_urgency.first()).key
  @position_of(number)
}

// The positions of the cards with these urgencies, or any between them.
pub fn Catalog.positions_between(self, low: Urgency, high: Urgency) -> List<Size> {
  found = @by_urgency.iter().at_least((low, 0)).at_most((high, @next_number))
  found.map((key, _) => @position_of(key.1))
}

// Tries the positions of the cards that are at most this urgent, from the most urgent down.
pub fn Catalog.any_down_from(self, high: Urgency, is_found: fn(Size) -> Bool) -> Bool {
  below = @by_urgency.iter().at_most((high, @next_number))
  below.descending().any((key, _) => is_found(@position_of(key.1)))
}
