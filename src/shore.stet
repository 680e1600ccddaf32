// Passes news between stations. What a station knows doesn't depend on the order that news came in,
// or on who passed it on. So each message goes once to each station, as soon as any chain of links
// leads there from one that has it.
import ./groups
import ./report { BeachId }
import ./station { Delivery, Station }
import ./visits { Visit }

pub type Message = report(Delivery) | visit(Visit)

// A station is given by its position in the network's Map of them, and has an outbox. `groups` has
// those that are linked, directly or through others.
pub type Shore { outboxes: List<Outbox>, groups: List<List<Size>> }

// What was news when it came ashore at one station, and how much of that each station has. It waits
// until they all have it, and keeps its order, so that a visit never comes before what he found.
type Outbox { waiting: List<Message> = [], received: List<Size> }

pub fn Shore.new(stations: Size) -> Shore {
  outboxes = List.filled(stations, Outbox { received: List.filled(stations, 0) })
  Shore { outboxes, groups: [List.filled_by(stations, position => position)] }
}

pub fn Shore.set_links(edit self, are_linked: fn(Size, Size) -> Bool) {
  var rest = List.filled_by(@outboxes.size, position => Size(position))
  @groups.clear()
  while rest.pop() is some(first) {
    group = groups.linked_group(first, member => {
      linked = rest.filter(other => are_linked(member, other))
      rest.retain(other => not are_linked(member, other))
      linked
    })

    @groups.push(group)
  }
}

// Hands a station what a boat or its runner brings, and returns whether that was news.
pub fn Shore.bring(
  edit self,
  edit stations: Map<BeachId, Station>,
  station: BeachId,
  take message: Message,
) -> Bool {
  position = stations.position(station) else panic("news is brought to a station")
  if not receive(edit stations.value_at(position), message) { return false }
  edit outbox = @outboxes[position]
  outbox.waiting.push(message)
  outbox.received[position] += 1
  true
}

pub fn Shore.share(edit self, edit stations: Map<BeachId, Station>) {
  for edit outbox in @outboxes {
    if outbox.waiting.is_empty() { continue }
    for group in @groups {
      var most: Size = 0
      for position in group { most = max(most, outbox.received[position]) }
      for position in group {
        for message in outbox.waiting[replace(edit outbox.received[position], most)..most] {
          _ = receive(edit stations.value_at(position), message)
        }
      }
    }

    outbox.drop_shared()
  }
}

fn Outbox.drop_shared(edit self) {
  shared = @received.min() else panic("its own station is counted")
  if shared == 0 { return }
  @waiting.remove_range(0, shared)
  for edit count in @received { count -= shared }
}

fn receive(edit station: Station, message: Message) -> Bool {
  match message {
    :report(delivery) => station.receive(delivery)
    :visit(visit) => station.receive_visit(visit)
  }
}
