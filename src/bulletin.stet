// Words what the stations know at one time: the overdue list, the areas and who carried the news.
import ./area { Area, Span }
import ./chart { Chart }
import ./clock { Minute }
import ./drawing
import ./report { BeachId }
import ./runner { Runner }
import ./scenario { Scenario }
import ./station { Alert, Delivery, Station }
import ./truth

pub data Bulletin {
  story: read Scenario,
  now: Minute,
  lists_rows: Bool = false,
  shows_truth: Bool = false,
}

// Stations whose lists are the same share one, so any that have been cut off stand out.
pub fn Bulletin.write(self, stations: Map<BeachId, Station>, runners: [Runner] = []) -> Text {
  var stations_by_list = Map<List<Alert>, List<BeachId>>()
  for id, station in stations {
    stations_by_list.get_or_insert(station.alerts(@now), []).push(id)
  }

  var text = ""
  for alerts, ids in stations_by_list {
    names = ids.map(id => @story.beach(id).name)
    text += "== {clock.format(@now)} at {names.join(", ")}: {summary(alerts)} ==\n\n"
    for alert in alerts { text += @entry(alert, alerts) + "\n" }
    errands = @errands(runners, ids)
    if not errands.is_empty() { text += errands + "\n" }
    if @shows_truth {
      missed = truth.missed_by(alerts, @story, @now)
      if not missed.is_empty() { text += missed + "\n" }
    }
  }

  text
}

fn summary(alerts: [Alert]) -> Text {
  if alerts.is_empty() { return "no boat is known to be overdue" }
  in_distress = alerts.count(alert => alert.distress is not none)
  "{in_distress} in distress, {alerts.size - in_distress} overdue"
}

// A line for each runner who is out from one of these stations.
fn Bulletin.errands(self, runners: [Runner], stations: [BeachId]) -> Text {
  var text = ""
  for runner in runners {
    if runner.round is some(round) and stations.has(runner.route.station) {
      (from, to) = (@story.beach(runner.route.station).name, @story.beach(runner.route.beach).name)
      text += "RUNNER {@story.runner(runner.id).name} left {from} for {to} "
      text += "at {clock.format(round.left_at)}, back at {clock.format(round.back_at)}\n"
    }
  }

  text
}

fn Bulletin.entry(self, alert: Alert, list: [Alert]) -> Text {
  last = alert.last_news.report
  var text = @headline(alert)
  if alert.distress is some(distress) and distress != alert.last_news {
    text += @news("Distress", distress)
  }

  text += @news("Last news", alert.last_news)
  if last.trip != alert.trip {
    text += field(
      "Remark",
      "that was on trip {last.trip.number}, but trip {alert.trip.number} has no landing report",
    )
  }

  if alert.asked_at is some(at) {
    text += field("Asked", "not ashore at {@story.beach(last.beach()).name} at {clock.format(at)}")
  }

  text += field("Search", @advice(alert, list))
  text += field("Area", @extent(alert))
  if @shows_truth { text += field("Truth", truth.about(alert, @story, @now)) }
  if not @lists_rows and alert.area.fills(@story.sea) {
    return text + field("", "the whole chart is marked")
  }

  if not @lists_rows {
    return text + drawing.draw(alert.area, @story.sea, @story.beaches)
  }

  for line in list_rows(alert.area, @story.sea) { text += field("", line) }
  text
}

fn field(label: Str, value: Str) -> Text { "  {label.pad_end(9)}  {value}\n" }

fn Bulletin.headline(self, alert: Alert) -> Text {
  Alert { trip, plan, .. } = alert
  var text: Text = if alert.distress is none { "OVERDUE" } else { "DISTRESS" }
  text += " {@story.crew(trip.boat).name}, trip {trip.number}, "
  text += "due at {@story.beach(plan.beach).name} by {clock.format(plan.due)}"
  if plan.is_revised { text += " (revised)" }
  if @now > plan.due { text += ", {clock.format_duration(@now - plan.due)} late" }
  text + "\n"
}

fn Bulletin.news(self, label: Str, delivery: Delivery) -> Text {
  fix = delivery.report.fix
  what: Text = match delivery.report.kind {
    :check_in => "checked in"
    :distress(note) => "\"{note}\""
    :all_clear => "gave the all-clear"
    :landing(beach) => "landed at {@story.beach(beach).name}"
  }

  var names = delivery.carriers.map(id => @story.crew(id).name)
  if delivery.runner is some(id) { names.push(@story.runner(id).name) }
  carriers = names.join(", then ")
  how: Text = if carriers.is_empty() { "heard directly" } else { "carried by {carriers}" }
  field(label, "{what} at {clock.format(fix.at)} in square {fix.square}") + field(
    "",
    "{how}; reached {@story.beach(delivery.station).name} at {clock.format(delivery.at)}",
  )
}

// A boat that isn't known to be in trouble was probably making for the beach in its plan.
fn Bulletin.advice(self, alert: Alert, list: [Alert]) -> Text {
  last = alert.last_news.report
  outward = "begin in square {last.fix.square} and work outward"
  if last.kind is :landing(beach) {
    if alert.asked_at is not none { return outward }
    return "begin by asking at {@story.beach(beach).name}"
  }

  // If the last news is from a later trip, that trip's distress is in another entry.
  is_in_trouble = alert.distress is not none
    or list.any(other => other.trip == last.trip and other.distress is not none)
  if is_in_trouble { return outward }
  bound_for = @story.beach(last.plan.beach)
  "begin in square {last.fix.square} and work toward {bound_for.name} ({bound_for.square})"
}

fn Bulletin.extent(self, alert: Alert) -> Text {
  last = alert.last_news.report
  squares =
    alert.area.spans(@story.sea).sum(row => row.map(span => span.last - span.first + 1) else 0)
  silence = clock.format_duration(@now - last.fix.at)
  var text =
    "{squares.with_noun("square")}, after {silence} at up to {alert.speed.with_noun("knot")}"
  if alert.area.runs_off(@story.sea) { text += ", and more beyond the chart" }
  text
}

// One line for each run of rows that have the same columns marked.
fn list_rows(marked: Area, sea: Chart) -> List<Text> {
  var lines = List<Text>(), row = 1
  for run in marked.spans(sea).chunks_by(span => span) {
    if run[0] is some(Span { first, last }) {
      lines.push("{numbered("row", row, row + run.size - 1)}: {numbered("column", first, last)}")
    }

    row += run.size
  }

  lines
}

fn numbered(noun: Str, first: Int, last: Int) -> Text {
  if first == last { "{noun} {first}" } else { "{noun}s {first}-{last}" }
}
