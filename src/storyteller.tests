// Writes random scenarios. Each test file brings its own coast, and says how its crews behave.
import random { Rng }
import ./clock
import ./parser
import ./scenario { Scenario }

// `text` begins as the coast, whose stations are Beach0, Beach1 and so on. Boats and runners are
// sent to `beaches`. A contact may be lost at any of the first `minutes`, and each wait is a
// multiple of `step`.
pub data Storyteller {
  rng: Rng,
  text: Text,
  stations: Int,
  beaches: List<Text>,
  minutes: Int,
  step: Int = 1,
  boats: Int = 0,
}

// Who may lose contact: one boat or station with everyone, or two with each other.
pub type Loss = boat | two_boats | boat_and_station | station | two_stations

pub fn Storyteller.beach(edit self) -> Text { @beaches[@rng.below(@beaches.size)] }

pub fn Storyteller.wait(edit self, up_to: Int) -> Int { @rng.between(1, up_to).round_up(@step) }

// Returns her name.
pub fn Storyteller.add_boat(edit self, home: Str, speed: Int, memory: Int) -> Text {
  name = "Boat{@boats}"
  @boats += 1
  @text += "boat {name} from {home} speed {speed} memory {memory}\n"
  name
}

pub fn Storyteller.say(edit self, now: Int, who: Str, what: Str) {
  @text += "{clock.format(now)} {who} {what}\n"
}

pub fn Storyteller.leave(edit self, now: Int, boat: Str, beach: Str, due: Int) {
  @say(now, boat, "leaves for {beach} by {clock.format(due)}")
}

pub fn Storyteller.land(edit self, now: Int, boat: Str, beach: Str) {
  @say(now, boat, "lands {beach}")
}

pub fn Storyteller.add_runners(edit self, count: Int, longest: Int) {
  for id in 0..count {
    (station, beach, each_way) = (@rng.below(@stations), @beach(), @rng.between(1, longest))
    @text += "runner Runner{id} from Beach{station} to {beach} minutes {each_way}\n"
  }
}

pub fn Storyteller.lose_contact(edit self, who: Str, longest: Int) {
  from = @rng.below(@minutes)
  until = from + @wait(longest)
  @say(from, "lost {who}", "until {clock.format(until)}")
}

pub fn Storyteller.lose_contacts(edit self, count: Int, losses: [Loss], longest: Int) {
  for _ in 0..count {
    (boat, station) = (@rng.below(@boats), @rng.below(@stations))
    other_station = (station + @rng.between(1, @stations - 1)) % @stations
    who: Text = match losses[@rng.below(losses.size)] {
      :boat => "Boat{boat}"
      :two_boats => "Boat{boat} Boat{(boat + 1) % @boats}"
      :boat_and_station => "Boat{boat} Beach{station}"
      :station => "Beach{station}"
      :two_stations => "Beach{station} Beach{other_station}"
    }

    @lose_contact(who, longest)
  }
}

pub fn Storyteller.finish(self) -> Scenario { parser.parse(@text + "00:00 bulletin\n") }
