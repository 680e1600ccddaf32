// Sets what the stations believe beside what really happened, which only the scenario can tell.
import ./boat { Action }
import ./clock { Minute }
import ./report { BoatId }
import ./scenario { Crew, Scenario }
import ./station { Alert }

table Condition | words: Str {
  ashore        | "ashore"
  at_sea        | "at sea"
  late          | "late"
  in_distress   | "in distress"
}

fn condition(crew: Crew, now: Minute) -> Condition {
  var due: Minute? = none, is_in_distress = false
  for entry in crew.entries_through(now) {
    match entry.action {
      :leave(_, planned) | :revise(_, planned) => due = planned
      :distress(_) => is_in_distress = true
      :all_clear => is_in_distress = false
      :slow(_) => {}
      :land(_) => {
        due = none
        is_in_distress = false
      }
    }
  }

  deadline = due else return :ashore
  if is_in_distress { :in_distress } else if now > deadline { :late } else { :at_sea }
}

pub fn about(alert: Alert, story: Scenario, now: Minute) -> Text {
  crew = story.crew(alert.trip.boat)
  square = crew.track.point_at(now).square()
  verdict = if alert.area.has(square) { "inside" } else { "OUTSIDE" }
  "{condition(crew, now).words} in square {square}, {verdict} the area"
}

// A line for each boat that's late or in distress, but isn't on this list.
pub fn missed_by(alerts: [Alert], story: Scenario, now: Minute) -> Text {
  var text = ""
  for id, crew in story.crews {
    state = condition(crew, now)
    if state is :late | :in_distress and not alerts.any(alert => alert.trip.boat == BoatId(id)) {
      text += "UNLISTED {crew.name} is {state.words} in square {crew.track.point_at(now).square()}\n"
    }
  }

  text
}
