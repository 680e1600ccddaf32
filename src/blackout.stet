// Which contacts are lost, as the minutes go by.
import ./clock { Minute }
import ./scenario { Node, Outage }

// The outages that are in force. `upcoming` has the rest, with the next to begin at its end.
pub type Blackout { upcoming: List<Outage>, lost_until: Map<(Node, Node?), Minute> = Map() }

pub fn Blackout.new(outages: [Outage]) -> Blackout {
  Blackout { upcoming: outages.sorted_by(outage => -outage.from) }
}

// Returns whether any outage began or ended.
pub fn Blackout.advance_to(edit self, now: Minute) -> Bool {
  before = (@upcoming.size, @lost_until.size)
  @lost_until.retain((_, until) => now < until)
  while @upcoming.last() is some(outage) and outage.from <= now {
    edit until = @lost_until.get_or_insert((outage.node, outage.other), outage.until)
    until = max(until, outage.until)
    _ = @upcoming.pop()
  }

  (@upcoming.size, @lost_until.size) != before
}

pub fn Blackout.separates(self, a: Node, b: Node) -> Bool {
  lost = @lost_until
  if lost.is_empty() { return false }
  lost.has((a, none)) or lost.has((b, none)) or lost.has((a, b)) or lost.has((b, a))
}
