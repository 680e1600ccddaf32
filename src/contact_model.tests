// The tests' own account of who can hear whom. It shares nothing with the network's.
import ./chart { Point }
import ./clock { Minute }
import ./scenario { Node, Scenario }
import ./track

pub fn place(story: Scenario, node: Node, now: Minute) -> Point {
  match node {
    :boat(id) => story.crew(id).track.point_at(now)
    :station(id) => track.middle(story.beach(id).square)
  }
}

// Whether reports can pass this way. A station passes them to any other, and to no boat.
pub fn can_tell(story: Scenario, from: Node, to: Node, now: Minute) -> Bool {
  if from is :station(_) {
    if to is :boat(_) { return false }
  } else {
    (a, b) = (place(story, from, now), place(story, to, now))
    miles = if to is :boat(_) { story.ranges.boats } else { story.ranges.shore }
    if (a.east - b.east).pow(2) + (a.south - b.south).pow(2) > (miles * 60).pow(2) { return false }
  }

  not story.outages.any(outage => {
    outage.from <= now < outage.until
      and [from, to].has(outage.node)
      and (outage.other is none or outage.other == from or outage.other == to)
  })
}
