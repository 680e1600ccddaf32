import ./report { Kind, Trip }
import ./samples { sample }

fn held_after(capacity: Size, heard: [News]) -> List<News> {
  var memory = Memory(capacity)
  for news in heard { memory.keep([news]) }
  memory.held()
}

const leak = sample(1, 10, :distress("leak"))

test "a fresh position replaces an older one, whichever comes first" {
  older = sample(1, 10, :check_in)
  newer = sample(1, 20, :check_in)
  expect held_after(3, [older, newer, older, newer]) == [newer]
}

test "no routine news displaces a distress note, however old the note is" {
  routine = each(
    sample(1, 9000, :check_in),
    sample(1, 9000, :check_in, due: 9500),
    sample(1, 9000, :landing(report.BeachId(0)), trip: 2),
    sample(1, 5, :all_clear),
    sample(2, 9000, :all_clear),
  )
  expect held_after(1, [leak, routine]) == [leak]
  expect held_after(1, [routine, leak]) == [leak]
}

test "an all-clear or a landing resolves the note, and keeps a late copy of it out" {
  resolution = sample(1, 20, each(:all_clear, :landing(report.BeachId(0))))
  expect held_after(2, [leak, resolution, leak]) == [resolution]
}

test "a memory that's full of distress keeps the newest" {
  fire = sample(2, 20, :distress("fire"))
  expect held_after(1, [leak, fire, leak]) == [fire]
}

test "a landing outranks a revised plan, and that outranks a position" {
  landing = sample(1, 10, :landing(report.BeachId(0)))
  revised = sample(2, 20, :check_in, due: 700)
  position = sample(3, 30, :check_in)
  expect held_after(2, [landing, revised, position]) == [landing, revised]
  expect held_after(1, [landing, revised, position]) == [landing]
}

test "yesterday's landing gives way to today's position" {
  position = sample(2, 1500, :check_in)
  expect held_after(1, [sample(1, 600, :landing(report.BeachId(0))), position]) == [position]
}

test "a landing or an all-clear has a head start of six hours, and a revised plan of three" {
  (favored, hours) = each(
    (sample(1, 100, :landing(report.BeachId(0))), 6),
    (sample(1, 100, :all_clear), 6),
    (sample(1, 100, :all_clear, due: 700), 6),
    (sample(1, 100, :check_in, due: 700), 3),
    (sample(1, 100, :check_in), 0),
  )
  just_before = sample(2, 100 + hours * 60 - 1, :check_in)
  just_after = sample(2, 100 + hours * 60 + 1, :check_in)
  expect held_after(1, [favored, just_before]) == [favored]
  expect held_after(1, [just_after, favored]) == [just_after]
}

test "the head start ends just when a station's word shows the report to be ashore" {
  (landing, all_clear) = (Kind.landing(report.BeachId(0)), Kind.all_clear)
  trip = leak.report.trip
  (kind, notice, shows_it) = each(
    (landing, Notice.landed(trip), true),
    (landing, Notice.landed(Trip { ..trip, number: 2 }), false),
    (landing, Notice.all_clear(trip, 99), false),
    (landing, Notice.note_ashore(trip, 99), false),
    (all_clear, Notice.landed(trip), true),
    (all_clear, Notice.all_clear(trip, 99), false),
    (all_clear, Notice.all_clear(trip, 100), true),
    (all_clear, Notice.all_clear(trip, 101), true),
    (all_clear, Notice.note_ashore(trip, 99), false),
    (all_clear, Notice.note_ashore(trip, 101), true),
  )
  source = each(Source.all)
  favored = sample(1, 100, kind, due: each(600, 700))
  (just_before, just_after) = (sample(2, 99, :check_in), sample(2, 101, :check_in))
  var memory = Memory(1)
  memory.learn([notice], source)
  memory.keep([favored, just_before])
  expect memory.held() == [favored]
  memory.keep([just_after])
  expect memory.held() == [if shows_it and source is :station { just_after } else { favored }]
}

test "of equally urgent reports, the one held longest is dropped" {
  kind: report.Kind = each(:check_in, :distress("leak"))
  heard = [1, 2, 3].map(boat => sample(boat, 10, kind))
  expect held_after(2, heard) == heard[1..]
}

test "a note that's heard along with its all-clear takes no room, in either order" {
  heard = [sample(2, 20, :distress("fire")), sample(2, 30, :all_clear)]
  var memory = Memory(1)
  memory.keep([leak])
  memory.keep(each(heard, heard.reversed()))
  expect memory.held() == [leak]
}

test "of news that's heard together, the first copy counts, and is the first to go in a tie" {
  heard = [1, 2, 3].map(boat => sample(boat, 10, :check_in))
  var memory = Memory(2)
  memory.keep(heard + heard.map(news => News { ..news, carriers: [report.BoatId(9)] }))
  expect memory.held() == heard[1..]
}

test "a radio with no memory carries nothing" { expect held_after(0, [leak]).is_empty() }

test "a notice clears a landed trip's distress note for good, but not the next trip's" {
  fire = sample(1, 900, :distress("fire"), trip: 2)
  var memory = Memory(2)
  memory.keep([leak])
  memory.keep([fire])
  memory.learn([:landed(leak.report.trip)], :station)
  memory.learn([], :station)
  memory.keep([leak])
  expect memory.held() == [fire]
}

test "a landing or an all-clear is carried though its trip has landed, whichever came first" {
  news = sample(1, 20, each(:landing(report.BeachId(0)), :all_clear))
  is_notice_first = each(false, true)
  var memory = Memory(2)
  if not is_notice_first { memory.keep([news]) }
  memory.learn([:landed(news.report.trip)], each(Source.all))
  if is_notice_first { memory.keep([news]) }
  expect memory.held() == [news]
}

test "a note is ashore if a station has it or a later one, whichever station spoke last" {
  told = each(19, 20, 21)
  fire = sample(2, 20, :distress("fire"))
  notices = [told, 5].map(serial => Notice.note_ashore(fire.report.trip, serial))
  var memory = Memory(1)
  memory.learn(each(notices, notices.reversed()), :station)
  for news in each([leak, fire], [fire, leak]) { memory.keep([news]) }
  expect memory.held() == [if told >= 20 { leak } else { fire }]
}

test "of notes that are ashore the newest is kept, and it outranks routine news" {
  fire = sample(2, 20, :distress("fire"))
  var memory = Memory(1)
  memory.learn([:note_ashore(leak.report.trip, 10), :note_ashore(fire.report.trip, 20)], :station)
  for news in [leak, fire, leak, sample(3, 9000, :all_clear)] { memory.keep([news]) }
  expect memory.held() == [fire]
}
