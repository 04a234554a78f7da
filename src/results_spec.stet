// What the claims in results.stet mean. None of this runs. It restates the code on purpose, and
// mustn't be merged with it, or one slip would change both.
part of results

// ## Which answers count

spec fn may_see_results(db: State, user: User, visit: Visit) -> Bool {
  access.visit(db, user, visit.id, :see_results) returns granted and identical(granted, visit)
}

// An answer for each tester on the panel who has prices saved for this add-on.
spec fn saved_answers(db: State, user: User, study_id: Str, add_on_id: Str) -> List<Answer> {
  answers_from(db.seats.all().under(study_id).keys(), db, user, study_id, add_on_id)
}

spec fn answers_from(
  seats: [(Text, Text)],
  db: State,
  user: User,
  study_id: Str,
  add_on_id: Str,
) -> List<Answer> {
  is_on_panel = db.seats.row((study_id, user.id)) is not none
  seats.filter_map(((_, tester_id)) => {
    prices = try access.saved_prices(db, (study_id, tester_id, add_on_id))
    name = if is_on_panel { none } else { some(db.names.row(tester_id) else "") }
    segment = if is_on_panel { none } else { access.saved_segment(db, study_id, tester_id) }
    Answer { name, is_mine: tester_id == user.id, prices, segment }
  })
}

spec fn is_in_order(answers: [Answer]) -> Bool { answers.sorted((a, b) => a.place() < b.place()) }

spec fn scope_named(segments: [Segment], id: Str) -> Scope {
  if segments.first_where(segment => segment.id == id) is some(found) { return :segment(found) }
  if id == "none" and not segments.is_empty() { :no_segment } else { :whole_panel }
}

spec fn counts_in(answer: Answer, scope: Scope) -> Bool {
  match (scope, answer.segment) {
    (:whole_panel, _) | (:no_segment, none) => true
    (:segment(asked_for), some(own)) => own.id == asked_for.id
    (:segment(_), none) | (:no_segment, some(_)) => false
  }
}

spec fn those_in(scope: Scope, answers: [Answer]) -> List<Answer> {
  answers.filter(answer => counts_in(answer, scope))
}

// ## What is said about them

spec fn Finding.is_true_of(self, answers: [Answer]) -> Bool {
  opaque
  @answer_count == answers.size and is_fairest_for(@fairest, answers)
}

spec fn Tally.is_true_of(self, answers: [Answer]) -> Bool {
  opaque
  is_permutation(@panel, answers.map(answer => answer.prices)) and is_fairest_for(@fairest, answers)
}

spec fn is_fairest_for(fairest: Fairest?, answers: [Answer]) -> Bool {
  found = fairest else return answers.is_empty()
  found.ranges.size > 0 and every cents: Int {
    rejections(answers, cents) >= found.rejections
      and found.has(cents) == (rejections(answers, cents) == found.rejections)
  }
}

spec fn rejections(answers: [Answer], cents: Int) -> Int {
  answers.count(answer => answer.prices.verdict(cents) != :acceptable)
}

// There's a row for each segment, for "No segment" and for the whole panel, in that order.
spec fn compares(rows: [Tally], segments: [Segment], answers: [Answer]) -> Bool {
  opaque
  if segments.is_empty() { return rows.is_empty() }
  rows.size == segments.size + 2
    and (every i, segment in segments { rows[i].scope == Scope.segment(segment) })
    and rows[segments.size].scope == :no_segment
    and rows[segments.size + 1].scope == :whole_panel
    and every row in rows { row.is_true_of(those_in(row.scope, answers)) }
}

// At any price, the other rows add up to the last one in each of the three groups.
spec fn adds_up(rows: [Tally]) -> Bool {
  opaque
  rows.last() is some(whole) and every cents: Int {
    every verdict: Verdict {
      rows[..rows.size - 1].sum(row => group_size(row.panel, cents, verdict))
        == group_size(whole.panel, cents, verdict)
    }
  }
}
