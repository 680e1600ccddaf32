// These let memory_model.tests say what crews do and who passes whom, without a story.

pub fn force_entries(edit fleet: Fleet, index: Size, actions: [boat.Action], fix: Fix) {
  for action in actions { fleet.boats[index].act(action, fix) }
  fleet.boats[index].check_in(fix)
}

pub fn force_swap(edit fleet: Fleet, neighbors: [List<Size>]) {
  var radios = copy fleet.contacts.radios
  for index, edit radio in radios { radio.neighbors = neighbors[index] }
  everyone = List.filled_by(radios.size, index => Size(index))
  _ = fleet.swaps.run(edit fleet.boats, everyone, radios)
}
