// What a study's panel thinks of each add-on. results_spec.stet says what the claims here mean.
part anonymity
part results_spec
part segment_sums

import server/backend { User }
import ../share/fairest { Fairest, fairest_prices }
import ../share/prices { Price, Prices, Verdict, group_size }
import ../share/segment_terms { Scope, Segment, scopes_among }
import ./access { Visit }
import ./account
import ./add_ons { AddOn }
import ./state { State }

// `fairest` is none until someone has answered.
pub data Finding { add_on: AddOn, answer_count: Int, fairest: Fairest?, pick: Price? }

// Only the studio is sent a `name` or a `segment`.
pub data Answer { name: Text?, is_mine: Bool, prices: Prices, segment: Segment? = none }

// What the testers in one scope said of one add-on.
pub data Tally { scope: Scope, panel: List<Prices>, fairest: Fairest? }

// A finding for every add-on, and the answers for the one that's `chosen`, from the testers in
// `scope`. The `comparison` has every scope that can be asked for, unless there are no segments.
pub data Results {
  scope: Scope,
  findings: List<Finding>,
  chosen: Finding?,
  answers: List<Answer>,
  comparison: List<Tally>,
}

// If no add-on has this id, the first is chosen. If no scope has that one, it's the whole panel.
export query get(
  user: User,
  db: State,
  study_id: Text,
  add_on_id: Text,
  scope_id: Text = "",
) -> Results {
  claim succeeds == access.visit(db, user, study_id, :see_results) returns _

  // Each add-on has a finding, which is worked out from all of the scope's saved answers and no
  // others.
  claim if succeeds {
    db.studies.row(study_id) is some(study)
      and result.findings.size == study.add_ons.size
      and every i, finding in result.findings {
        finding.add_on.id == study.add_ons[i].id
          and finding.is_true_of(
            those_in(result.scope, saved_answers(db, user, study_id, finding.add_on.id))
          )
      }
  }

  // The studio is shown the price that's picked for each.
  claim if succeeds and db.seats.row((study_id, user.id)) is none {
    every finding in result.findings { finding.pick == db.picks.row((study_id, finding.add_on.id)) }
  }

  // The page draws its curves and groups from `answers`, so each saved one has to be there once.
  claim if succeeds and result.chosen is some(finding) {
    result.findings.has(finding)
      and is_permutation(
        result.answers,
        those_in(result.scope, saved_answers(db, user, study_id, finding.add_on.id)),
      )
  }

  claim if succeeds and result.findings.any(finding => finding.add_on.id == add_on_id) {
    result.chosen?.add_on.id == add_on_id
  }

  // The scope is the one that was asked for. Whichever that is, each row of the comparison has just
  // its own testers' prices.
  claim if succeeds
      and result.chosen is some(finding)
      and access.visit(db, user, study_id, :see_results) returns granted
      and granted.segments(db) returns known {
    result.scope == scope_named(known, scope_id)
      and compares(result.comparison, known, saved_answers(db, user, study_id, finding.add_on.id))
  }

  // No answer is lost between the segments, or counted in two of them.
  claim if succeeds and not result.comparison.is_empty() { adds_up(result.comparison) }

  visit = access.visit(db, user, study_id, :see_results)
  segments = visit.segments(db)
  scope = choose_scope(segments, scope_id)
  findings = visit.study.add_ons.map(add_on => finding_for(db, user, visit, scope, add_on))
  chosen = findings.first_where(it => it.add_on.id == add_on_id)
    else findings.first()
    else return Results { scope: :whole_panel, findings, chosen: none, answers: [], comparison: [] }
  answers = answers_in(db, user, visit, scope, chosen.add_on.id)
  comparison = compare(db, user, visit, segments, chosen.add_on.id)
  proof if not segments.is_empty() {
    rows_add_up(comparison, segments, saved_answers(db, user, visit.id, chosen.add_on.id))
  }

  Results { scope, findings, chosen, answers, comparison }
}

// With no segments there's nothing to choose from, or to compare.
fn offered_scopes(segments: [Segment]) -> List<Scope> {
  if segments.is_empty() { [] } else { scopes_among(segments) }
}

fn choose_scope(segments: [Segment], id: Str) -> Scope {
  claim identical(result, scope_named(segments, id))

  offered_scopes(segments).first_where(scope => scope.id() == id) else :whole_panel
}

fn compare(
  db: State,
  user: User,
  visit: Visit,
  segments: [Segment],
  add_on_id: Str,
) -> List<Tally> {
  proved require may_see_results(db, user, visit)
  claim compares(result, segments, saved_answers(db, user, visit.id, add_on_id))
  claim result.is_empty() == segments.is_empty()

  offered_scopes(segments).map(scope => tally(db, user, visit, scope, add_on_id))
}

fn tally(db: State, user: User, visit: Visit, scope: Scope, add_on_id: Str) -> Tally {
  proved require may_see_results(db, user, visit)
  claim identical(result.scope, scope)
  claim result.is_true_of(those_in(scope, saved_answers(db, user, visit.id, add_on_id)))

  answers = answers_in(db, user, visit, scope, add_on_id)
  panel = answers.map(answer => answer.prices)
  prove every cents: Int {
    rejections(answers, cents)
      == rejections(those_in(scope, saved_answers(db, user, visit.id, add_on_id)), cents)
  }

  Tally { scope, fairest: fairest_prices(panel), panel }
}

fn finding_for(db: State, user: User, visit: Visit, scope: Scope, add_on: state.AddOn) -> Finding {
  proved require may_see_results(db, user, visit)
  claim result.add_on.id == add_on.id and result.pick == visit.pick(db, add_on.id)
  claim result.is_true_of(those_in(scope, saved_answers(db, user, visit.id, add_on.id)))

  Tally { panel, fairest, scope: _ } = take tally(db, user, visit, scope, add_on.id)
  Finding {
    add_on: add_ons.shown(add_on),
    answer_count: panel.size,
    fairest,
    pick: visit.pick(db, add_on.id),
  }
}

fn answers_in(db: State, user: User, visit: Visit, scope: Scope, add_on_id: Str) -> List<Answer> {
  proved require may_see_results(db, user, visit)
  claim is_permutation(result, those_in(scope, saved_answers(db, user, visit.id, add_on_id)))

  answers_to(db, user, visit, add_on_id).filter(answer => scope.has(answer.segment))
}

// These are in order of price, so their order says nothing about who gave them.
fn answers_to(db: State, user: User, visit: Visit, add_on_id: Str) -> List<Answer> {
  proved require may_see_results(db, user, visit)
  claim is_permutation(result, saved_answers(db, user, visit.id, add_on_id))
  claim is_in_order(result)

  answers = db.seats.all().under(visit.id).keys().filter_map(((_, tester_id)) => {
    prices = try access.read_prices(db, user, (visit.id, tester_id, add_on_id))
    name = if visit.may(:oversee) { some(account.name_of(db, tester_id)) } else { none }
    Answer { name, is_mine: tester_id == user.id, prices, segment: visit.segment_of(db, tester_id) }
  })

  prove identical(answers, saved_answers(db, user, visit.id, add_on_id))
  answers.sorted_by(answer => answer.place())
}

fn Answer.place(self) -> (Int, Int, Int, Int, Bool) {
  Prices { suspicious, bargain, expensive, out_of_question } = @prices
  (suspicious.units, bargain.units, expensive.units, out_of_question.units, @is_mine)
}
