// Finds the boats, or the stations, that are linked to each other.

// `first` and all that are linked to it, directly or through others. `take_linked` returns those
// that are linked to one member and aren't in a group yet, and has to count them as taken.
pub fn linked_group(first: Size, take_linked: fn(Size) -> List<Size>) -> List<Size> {
  var group: List<Size> = [first], next = 0
  while group.get(next) is some(member) {
    group.append(take_linked(member))
    next += 1
  }

  group
}
