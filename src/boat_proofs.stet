// Steps that only help the prover. Nothing here runs, and nothing here is a promise.
part of boat

spec fn is_all_that_is_new(fresh: [News], heard: [News], boat: Boat) -> Bool {
  (every signed in fresh {
    any told in heard {
      is_relay(signed, told, boat.id) and not is_own_or_already_known(told.report, boat)
    }
  })
    and every told in heard {
      is_own_or_already_known(told.report, boat) or includes(fresh, told.report)
    }
}

// `learned` is her memory halfway through `Boat.hear`. Learning drops just what the news ends, so
// what `Memory.keep` then claims of `learned` and `fresh` holds for the whole call.
proof fn learning_drops_only_what_has_ended(
  before: Boat,
  heard: [News],
  fresh: [News],
  learned: Memory,
) {
  spec known = before.carried.held() + heard

  require is_all_that_is_new(fresh, heard, before)
  require takes_in(
    before.carried,
    heard.filter_map(news => ledger.notice_in(news.report)),
    :boat,
    learned,
  )

  claim every report: Report {
    learned.ledger.clears(report)
      == (before.carried.ledger.clears(report) or is_called_off_or_landed(report, heard))
  }

  claim every earlier in before.carried.held() {
    learned.held().has(earlier) == (not is_called_off_or_landed(earlier.report, heard))
  }

  claim every earlier in learned.held() { before.carried.held().has(earlier) }
  claim every news in learned.held() + fresh { includes(known, news.report) }
  claim every note in known {
    if note.report.kind is :distress(_)
        and note.report.trip.boat != before.id
        and stands(note.report, known) {
      learned.ledger.clears(note.report) or includes(learned.held() + fresh, note.report)
    }
  }

  claim every note in known {
    if stands(note.report, known) { stands(note.report, learned.held() + fresh) }
  }

  claim every news in fresh {
    if is_already_known(news.report, learned.held(), learned.ledger) {
      is_called_off_or_landed(news.report, heard)
    }
  }

  claim if every news in heard { is_own_or_already_known(news.report, before) } {
    learned.held() == before.carried.held() and fresh.is_empty()
  } by {
    prove every earlier in before.carried.held() {
      not is_called_off_or_landed(earlier.report, heard)
    }
  }

  // Whatever supersedes a report that `keep` is given is given to it too, unless it's cleared.
  claim every earlier in learned.held() + fresh {
    every later in known {
      if makes_obsolete(later.report, earlier.report) {
        learned.ledger.clears(later.report) or includes(learned.held() + fresh, later.report)
      }
    }
  } by {
    prove every news in learned.held() + fresh {
      news.report.trip.boat != before.id
        and not is_superseded_by_news(news.report, before.carried.held())
    }
  }

  // No ledger clears an all-clear, so each one is still there for `keep` to rank.
  claim every news in known {
    if news.report.kind is :all_clear and news.report.trip.boat != before.id {
      includes(learned.held(), news.report)
        or includes(fresh, news.report)
        or is_superseded_by_news(news.report, known)
    }
  }
}
