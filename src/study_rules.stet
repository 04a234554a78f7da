// The tests behind `State.rules`. Each compares the saved data before and after one change.
import server/saved_state { Tx }
import ./roles { Role }
import ./state { State }

// This isn't `roles.is_in_studio`, or a mistake there would change the rules along with the code.
fn is_studio_rank(rank: Int) -> Bool { rank >= Role.producer.rank() }

pub fn only_own_names(before: State, after: State, tx: Tx) -> Bool {
  is_studio_rank(tx.role)
    or after.names.all_changes(before.names, (member_id, _, _) => member_id == tx.user_id)
}

pub fn only_own_studies(before: State, after: State, tx: Tx) -> Bool {
  after.studies.all_old_rows(before.studies, study => study.is_run_by(tx.user_id, tx.role))
    and after.studies.all_new_values(
      before.studies,
      study => study.producer_id,
      id => id == tx.user_id and is_studio_rank(tx.role),
    )
}

pub fn stages_go_forward(before: State, after: State) -> Bool {
  after.studies.all_changes(before.studies, (id, was, now) => match (was?.stage, now?.stage) {
    (none, some(:draft)) | (some(:draft), some(:open)) | (some(:open), some(:closed)) => true
    (some(_), none) => before.answers.count_under(id) == 0  // Deleting never loses any prices.
    (old_stage, new_stage) => old_stage == new_stage
  })
}

pub fn questions_stay_fixed(before: State, after: State) -> Bool {
  after.studies.all_changes(before.studies, (_, old_study, new_study) => {
    (some(was), some(now)) = (old_study, new_study) else return true
    was.stage == :draft
      or (now.add_ons == was.add_ons and now.details.currency == was.details.currency)
  })
}

pub fn only_own_panels(before: State, after: State, tx: Tx) -> Bool {
  after.removals.all_changes(
    before.removals,
    ((study_id, _), _, _) => is_in_charge(before, tx, study_id),
  )
    and after.seats.all_changes(before.seats, ((study_id, tester_id), _, seat) => {
      runs_or_starts(before, after, tx, study_id)
        or (seat is not none and tester_id == tx.user_id and may_use_link(before, tx, study_id))
    })
}

fn is_in_charge(db: State, tx: Tx, study_id: Str) -> Bool {
  db.studies.get(study_id) is some(study) and study.is_run_by(tx.user_id, tx.role)
}

// A copy gets its segments and its panel in the change that starts it, when nobody runs it yet.
fn runs_or_starts(before: State, after: State, tx: Tx, study_id: Str) -> Bool {
  is_in_charge(before, tx, study_id)
    or (not before.studies.has(study_id) and is_in_charge(after, tx, study_id))
}

fn may_use_link(db: State, tx: Tx, study_id: Str) -> Bool {
  db.studies.get(study_id) is some(study)
    and study.stage == :open
    and study.join_code is not none
    and not is_studio_rank(tx.role)
    and not db.removals.has((study_id, tx.user_id))
}

// Every account has a row in `names`. This can be broken from either side: by adding a seat, or by
// removing an account. A closed study's panel never changes, so it can outlast one.
pub fn seats_have_accounts(before: State, after: State) -> Bool {
  after.seats.all_changes(
    before.seats,
    ((_, tester_id), _, seat) => seat is none or after.names.has(tester_id),
  )
    and after.names.all_changes(before.names, (member_id, _, name) => {
      name is not none or after.studies.all().keys().all(study_id => {
        not after.seats.has((study_id, member_id)) or is_closed(after, study_id)
      })
    })
}

// A rule can't see the role that someone had before, so this takes anyone who is given a tester's
// role to be leaving the studio, unless they haven't accepted their invitation.
pub fn demotions_leave_bars(after: State, tx: Tx) -> Bool {
  tx.members.new_roles().all(given => {
    if is_studio_rank(given.role) or tx.members.get(given.id)?.invited == true { return true }

    after.studies.all().keys().all(study_id => {
      key = (study_id, given.id)
      after.bars.has(key) or after.seats.has(key) or is_closed(after, study_id)
    })
  })
}

pub fn roles_leave_panels_alone(before: State, after: State, tx: Tx) -> Bool {
  tx.members.new_roles().is_empty()
    or (after.seats.all_changes(before.seats, (_, _, _) => false)
      and after.answers.all_changes(before.answers, (_, _, _) => false))
}

// A rule can't see who has just been disabled, so this looks at every giver. Only an admin can
// disable or demote one, so other people's saves don't wait for that.
pub fn givers_are_admins(after: State, tx: Tx) -> Bool {
  if tx.role < Role.admin.rank() { return true }
  after.role_givers.all().to_list().all(((id, giver_id)) => {
    if not is_invited_to_studio(tx, id) { return true }
    tx.members.get(giver_id) is some(giver)
      and giver.role >= Role.admin.rank()
      and not giver.disabled
  })
}

pub fn givers_are_saved(after: State, tx: Tx) -> Bool {
  tx.members.new_roles().all(given => {
    not is_invited_to_studio(tx, given.id) or after.role_givers.get(given.id) == tx.user_id
  })
}

fn is_invited_to_studio(tx: Tx, id: Str) -> Bool {
  tx.members.get(id) is some(member) and member.invited and is_studio_rank(member.role)
}

pub fn bars_never_end(before: State, after: State) -> Bool {
  after.bars.all_changes(
    before.bars,
    ((study_id, _), _, bar) => bar is not none or not after.studies.has(study_id),
  )
}

// This can be broken from either side: by adding a seat, or by adding a bar.
pub fn barred_have_no_seats(before: State, after: State) -> Bool {
  after.seats.all_changes(before.seats, (key, _, seat) => seat is none or not after.bars.has(key))
    and after.bars.all_changes(
      before.bars,
      (key, _, bar) => bar is none or not after.seats.has(key),
    )
}

pub fn closed_studies_stay_fixed(before: State, after: State) -> Bool {
  after.studies.all_old_rows(before.studies, study => study.stage != :closed)
    and after.seats.all_changes(
      before.seats,
      ((study_id, _), _, _) => not is_closed(before, study_id),
    )
    and after.answers.all_changes(
      before.answers,
      ((study_id, _, _), _, _) => not is_closed(before, study_id),
    )
}

fn is_closed(db: State, study_id: Str) -> Bool { db.studies.get(study_id)?.stage == :closed }

pub fn only_own_prices(before: State, after: State, tx: Tx) -> Bool {
  after.answers.all_changes(before.answers, ((study_id, tester_id, add_on_id), _, answer) => {
    // Someone else can remove a tester's prices only by taking them off the panel.
    if answer is none {
      return tester_id == tx.user_id or not after.seats.has((study_id, tester_id))
    }

    tester_id == tx.user_id
      and before.studies.get(study_id) is some(study)
      and study.stage == :open
      and study.add_ons.any(add_on => add_on.id == add_on_id)
  })
}

// This can be broken from either side: by saving prices, or by removing a seat.
pub fn prices_have_seats(before: State, after: State) -> Bool {
  after.answers.all_changes(before.answers, ((study_id, tester_id, _), _, answer) => {
    answer is none or after.seats.has((study_id, tester_id))
  })
    and after.seats.all_changes(
      before.seats,
      (key, _, seat) => seat is not none or after.answers.count_under(key) == 0,
    )
}

pub fn only_own_picks(before: State, after: State, tx: Tx) -> Bool {
  after.picks.all_changes(before.picks, ((study_id, _), _, _) => is_in_charge(before, tx, study_id))
}

pub fn only_own_segments(before: State, after: State, tx: Tx) -> Bool {
  after.segments.all_changes(before.segments, ((study_id, _), _, _) => {
    runs_or_starts(before, after, tx, study_id)
  })
    and after.placings.all_changes(before.placings, ((study_id, _), _, _) => {
      runs_or_starts(before, after, tx, study_id)
    })
}

// This can be broken by placing a tester, by removing a seat, or by removing a segment.
pub fn placings_have_seats_and_segments(before: State, after: State) -> Bool {
  after.placings.all_changes(before.placings, (key, _, placing) => {
    segment_id = placing else return true
    after.seats.has(key) and after.segments.has((key.0, segment_id))
  })
    and after.seats.all_changes(
      before.seats,
      (key, _, seat) => seat is not none or not after.placings.has(key),
    )
    and after.segments.all_changes(before.segments, ((study_id, id), _, name) => {
      name is not none or not after.placings.all().under(study_id).values().has(id)
    })
}
