// The lemmas behind matching.stet's claims.
part of matching

// Two who agree with it are being opened too, or are already in the match.
spec fn is_backed(report: Report, opened: [Report], earlier: [Entry]) -> Bool {
  any b: Report {
    any c: Report {
      (opened.has(b) or has_report(earlier, b))
        and (opened.has(c) or has_report(earlier, c))
        and quorum.agree(report, b)
        and quorum.agree(report, c)
        and quorum.agree(b, c)
    }
  }
}

spec fn are_moved(before: State, after: State, id: Int, opened: [Report]) -> Bool {
  (every it: Report {
    is_sealed(after, it) == (is_sealed(before, it) and not opened.has(it))
  })
    and (every it: Report {
      is_in_match(after, id, it) == (is_in_match(before, id, it) or opened.has(it))
    })
    and begins_with(entries_of(after, id), entries_of(before, id))
    and every other: Int {
      if other != id {
        identical(entries_of(after, other), entries_of(before, other))
      }
    }
}

proof fn moving_only_opens(before: State, after: State, id: Int, opened: [Report]) {
  require are_moved(before, after, id, opened)
  require every report in opened {
    is_sealed(before, report) and is_backed(report, opened, entries_of(before, id))
  }

  claim only_opens(before, after)

  prove match_claims.matches_only_grow(before, after)
  prove every report in opened { has_allies(entries_of(after, id), report) }
  prove match_claims.opens_only_with_allies(before, after)
  prove every report in opened { is_in_match(after, id, report) }
  prove every report: Report { is_at_most_opened(before, after, report) }
}

proof fn openings_add_up(first: State, second: State, third: State) {
  require only_opens(first, second) and only_opens(second, third)
  claim only_opens(first, third)

  prove match_claims.matches_only_grow(first, third)
  prove every id: Int {
    every report: Report {
      if is_in_match(second, id, report) { is_in_match(third, id, report) }
    }
  }

  prove every id: Int {
    every report: Report {
      if has_allies(entries_of(second, id), report) { has_allies(entries_of(third, id), report) }
    }
  }

  prove match_claims.opens_only_with_allies(first, third)
  prove every report: Report { is_at_most_opened(first, third, report) }
}
