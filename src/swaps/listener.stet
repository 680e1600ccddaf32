// A boat that's about to hear a minute's news, and which of it she could take.
import ../boat { Boat }
import ../ledger { Ledger, Notice }
import ../report { News, Report }

// `new_endings` has those that she's about to hear of, and `room` is the most that she'll have free
// once they have cleared what they end.
pub type Listener { pub readonly boat: read Boat, pub readonly room: Size, new_endings: Ledger }

pub fn Listener.new(boat: Boat, heard: [read News]) -> Listener {
  from boat

  var room = boat.carried.room(), new_endings = Ledger()
  for news in heard {
    ending = new_ending(news.report, boat) else continue
    new_endings.add([ending], :boat)
    room += boat.carried.catalog.positions_for(news.report.trip).size
  }

  Listener { boat, room, new_endings }
}

// Whether she'd take this report if she had room for it.
pub fn Listener.could_take(self, report: Report) -> Bool {
  report.trip.boat != @boat.id
    and not @new_endings.clears(report)
    and not @boat.carried.knows(report)
}

// An ending is a landing or an all-clear. This is the one in the report, unless she knows of it.
// She remembers it whatever room she has, so she always has to be handed it.
pub fn new_ending(report: Report, boat: Boat) -> Notice? {
  ending = try ledger.notice_in(report)
  if boat.carried.ledger.has_heard(ending) { none } else { ending }
}

pub fn is_new_ending(report: Report, boat: Boat) -> Bool { new_ending(report, boat) is not none }
