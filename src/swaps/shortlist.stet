// A boat in a crowd hears far more than she has room for. This picks the part that she might keep.
import ../report { News, Report, Trip, Urgency }
import ./listener { Listener, is_new_ending }

// Leaves out what she can't take, and what enough of the rest outranks to fill her memory, but
// never a new ending. Of equally urgent reports she keeps the last, so this starts from the end.
pub fn shortlist(listener: Listener, heard: [read News]) -> List<News> {
  boat = listener.boat
  var best = MostUrgent { capacity: boat.carried.capacity }, candidates = List<read News>()
  for news in reverse heard {
    if is_new_ending(news.report, boat) or best.try_add(news.report, listener) {
      candidates.push(news)
    }
  }

  // A candidate may have been outranked by those that were found after it.
  var chosen = List<News>()
  for news in reverse candidates {
    if is_new_ending(news.report, boat)
        or not best.has_outranked(boat.carried.ledger.urgency(news.report)) {
      chosen.push(news)
    }
  }

  chosen
}

// The urgencies of the best reports so far, as many as her memory holds. A trip's check-ins count
// once, and so do its other reports, since only the latest of each would be kept.
type MostUrgent {
  capacity: Size,
  urgencies: Heap<Urgency> = Heap(),
  counted: Set<(Trip, Bool)> = Set(),
}

// Returns whether she could take the report, and it's among the best so far.
fn MostUrgent.try_add(edit self, report: Report, listener: Listener) -> Bool {
  // Being ashore only ever makes a report less urgent. So most of a crowd's news can be turned away
  // by its highest possible urgency, without the cost of looking in her ledger for the real one.
  highest_possible = report.urgency(is_ashore: false)
  if not @has_room_for(highest_possible) { return false }
  urgency = listener.boat.carried.ledger.urgency(report)
  if not @has_room_for(urgency) or not listener.could_take(report) { return false }

  if @counted.add((report.trip, report.kind is :check_in)) {
    @urgencies.push(urgency, (a, b) => a < b)
    if @urgencies.size > @capacity { @urgencies.pop((a, b) => a < b) }
  }

  true
}

fn MostUrgent.has_room_for(self, urgency: Urgency) -> Bool {
  @urgencies.size < @capacity or (@urgencies.peek() is some(least) and urgency > least)
}

fn MostUrgent.has_outranked(self, urgency: Urgency) -> Bool {
  @urgencies.size == @capacity and @urgencies.peek() is some(least) and least > urgency
}
