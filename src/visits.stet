// What a station knows of when runners asked at each beach.
import ./clock { Minute }
import ./report { BeachId }

pub data Visit { beach: BeachId, at: Minute }

// `received` is every visit that the station has been told of, and `passed_on` is those that were
// news to it. Only claims read those two, and they aren't stored.
pub type Visits {
  pub readonly latest: Map<BeachId, Minute>,
  pub readonly received: ProofOnly<List<Visit>> = proof_only([]),
  pub readonly passed_on: ProofOnly<List<Visit>> = proof_only([]),
}
  // It has each beach's latest visit of all that were received, and none that wasn't passed on.
  claim every visit in @received { is_old_news(visit, @latest) }
  claim every visit in @passed_on { @received.has(visit) }
  claim every beach, at in @latest { @passed_on.has(Visit { beach, at }) }

spec fn is_old_news(visit: Visit, latest: Map<BeachId, Minute>) -> Bool {
  latest.get(visit.beach) is some(at) and at >= visit.at
}

pub fn Visits.new() -> Visits {
  claim result.received.is_empty()

  Visits { latest: Map() }
}

// Returns whether it was news. A slow runner's visit can arrive after a later one.
pub fn Visits.add(edit self, visit: Visit) -> Bool {
  claim result == not is_old_news(visit, old @latest)
  claim @received == old @received + [visit]
  claim @passed_on == if result { old @passed_on + [visit] } else { old @passed_on }

  @received = proof_only(@received + [visit])
  if @latest.get(visit.beach) is some(at) and at >= visit.at { return false }
  @latest[visit.beach] = visit.at
  @passed_on = proof_only(@passed_on + [visit])
  true
}

// When a runner last asked at the beach, if that was after `time`.
pub fn Visits.latest_after(self, beach: BeachId, time: Minute) -> Minute? {
  at = try @latest.get(beach)
  if at > time { at } else { none }
}
