// What a boat does with the news that she hears from others, and what's promised of it.
part of boat

// Takes in all that's heard at one time, from however many boats.
pub fn Boat.hear(edit self, heard: [News]) {
  claim remembers_every_ending(old self, heard, self)
  claim learns_nothing_of_the_shore(old self, self)
  claim routine_news_displaces_no_note(old self, heard, self)
  claim keeps_notes_that_stand(old self, heard, self)
  claim puts_unanswered_notes_first(old self, heard, self)
  claim memory.holds_nothing_superseded(@carried, old @carried.held() + heard)
  claim refuses_only_the_least_urgent(old self, heard, self)
  claim drops_only_the_least_urgent(old self, heard, self)
  claim keeps_all_clears(old self, heard, self)
  claim old_news_changes_nothing(old self, heard, self)
  claim only_signs_what_she_takes(old self, heard, self)
  claim @heard == old @heard + heard

  fresh = @sign_what_is_new(heard)
  @carried.learn(endings_in(heard), :boat)
  proof learning_drops_only_what_has_ended(old self, heard, fresh, @carried)
  @carried.keep(fresh)
  @heard = proof_only(@heard + heard)
}

// Other boats' news that she doesn't know yet, with herself as its last carrier.
fn Boat.sign_what_is_new(self, heard: [News]) -> List<News> {
  claim is_all_that_is_new(result, heard, self)

  heard.filter_map(news => {
    is_new = news.report.trip.boat != @id and not @carried.knows(news.report)
    if is_new { relay(news, @id) } else { none }
  })
}

fn endings_in(heard: [News]) -> List<Notice> {
  heard.filter_map(news => ledger.notice_in(news.report))
}

// If the news has come back around, the loop is left out, so that the list can't keep growing.
fn relay(news: News, carrier: BoatId) -> News {
  claim is_relay(result, news, carrier)

  earlier_carriers = news.carriers[..news.carriers.find(carrier) else news.carriers.size]
  News { report: news.report, carriers: earlier_carriers + [carrier] }
}

// The rest of this file words the promises, and none of it runs.

// She remembers every landing and all-clear, whether or not she carries it, and nothing else.
spec fn remembers_every_ending(before: Boat, heard: [News], after: Boat) -> Bool {
  every report: Report {
    after.carried.ledger.clears(report)
      == (before.carried.ledger.clears(report) or is_called_off_or_landed(report, heard))
  }
}

// Only a station's word shows that anything is ashore.
spec fn learns_nothing_of_the_shore(before: Boat, after: Boat) -> Bool {
  every report: Report {
    after.carried.ledger.has_ashore(report) == before.carried.ledger.has_ashore(report)
  }
}

// Routine news never displaces a distress note, unless it calls off that very note.
spec fn routine_news_displaces_no_note(before: Boat, heard: [News], after: Boat) -> Bool {
  if every news in heard { news.report.kind is not :distress(_) } {
    every note in before.carried.held() {
      if note.report.kind is :distress(_) {
        after.carried.held().has(note) or is_called_off_or_landed(note.report, heard)
      }
    }
  }
}

// Another crew's distress note is taken in and kept, however it came. While it stands, it gives way
// only to others that stand.
spec fn keeps_notes_that_stand(before: Boat, heard: [News], after: Boat) -> Bool {
  known = before.carried.held() + heard
  every note in known {
    if note.report.kind is :distress(_)
        and note.report.trip.boat != after.id
        and stands(note.report, known) {
      memory.accounts_for(after.carried, note.report)
    }
  }
}

// A note that may not be ashore never gives way to one that she knows is, or knows is called off.
spec fn puts_unanswered_notes_first(before: Boat, heard: [News], after: Boat) -> Bool {
  known = before.carried.held() + heard
  every note in known {
    if is_unanswered(note.report, after) and stands(note.report, known) {
      (any kept in after.carried.held() { renews(kept.report, note.report) })
        or every kept in after.carried.held() { is_unanswered(kept.report, after) }
    }
  }
}

// News that still matters is refused only by a full memory, as its least urgent.
spec fn refuses_only_the_least_urgent(before: Boat, heard: [News], after: Boat) -> Bool {
  every news in heard {
    is_own_or_already_known(news.report, before)
      or is_superseded_by_news(news.report, heard)
      or is_called_off_or_landed(news.report, heard)
      or includes(after.carried.held(), news.report)
      or is_outranked(news.report, after.carried)
  }
}

// News that still matters is dropped only by a full memory, as its least urgent.
spec fn drops_only_the_least_urgent(before: Boat, heard: [News], after: Boat) -> Bool {
  every earlier in before.carried.held() {
    after.carried.held().has(earlier)
      or is_superseded_by_news(earlier.report, heard)
      or is_called_off_or_landed(earlier.report, heard)
      or is_outranked(earlier.report, after.carried)
  }
}

// Whatever she knows, an all-clear gives way only to a report that supersedes it, or for room.
spec fn keeps_all_clears(before: Boat, heard: [News], after: Boat) -> Bool {
  known = before.carried.held() + heard
  every news in known {
    if news.report.kind is :all_clear and news.report.trip.boat != after.id {
      includes(after.carried.held(), news.report)
        or is_superseded_by_news(news.report, known)
        or is_outranked(news.report, after.carried)
    }
  }
}

spec fn old_news_changes_nothing(before: Boat, heard: [News], after: Boat) -> Bool {
  if every news in heard { is_own_or_already_known(news.report, before) } {
    after.carried.held() == before.carried.held()
  }
}

// Nothing is made up or altered, except that this boat signs as a carrier.
spec fn only_signs_what_she_takes(before: Boat, heard: [News], after: Boat) -> Bool {
  every kept in after.carried.held() {
    before.carried.held().has(kept) or any news in heard {
      is_relay(kept, news, after.id) and not is_own_or_already_known(news.report, before)
    }
  }
}

// Another crew's distress note, which as far as the boat knows is neither ashore nor called off.
spec fn is_unanswered(report: Report, boat: Boat) -> Bool {
  report.kind is :distress(_)
    and report.trip.boat != boat.id
    and not boat.carried.ledger.has_ashore(report)
    and not boat.carried.ledger.clears(report)
}

spec fn is_own_or_already_known(report: Report, boat: Boat) -> Bool {
  report.trip.boat == boat.id or is_already_known(report, boat.carried.held(), boat.carried.ledger)
}

// The same report, which names the boats that had it before `carrier` first did, and then that one.
pub spec fn is_relay(kept: News, heard: News, carrier: BoatId) -> Bool {
  kept.report == heard.report
    and kept.carriers.is_prefix_of(heard.carriers + [carrier])
    and kept.carriers.find(carrier) == kept.carriers.size - 1
}
