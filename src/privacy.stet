// Proves that what a tester is sent doesn't depend on a secret. Each proof makes one call on two
// States, and claims that the replies or refusals are the same. Nothing calls this code.
//
// Add one for each new export that a tester can use, if it reads `answers`, `picks`,
// `segments` or `placings`.
import calls { Edit, Seen }
import server/backend { Tx, User }
import server/members { Members }
import ../share/prices { Prices }
import ../share/segment_terms { Segment, SegmentName }
import ./access
import ./answers
import ./copies
import ./links
import ./panel
import ./results
import ./roles { Role }
import ./segments
import ./state { AnswerKey, State }
import ./studies

// Other people's prices, and the studio's picks and segments, may be anything at all. The rest is
// the same.
pub spec fn differ_only_in_secrets(one: State, other: State, user: User) -> Bool {
  identical(other, State {
    ..one,
    answers: other.answers,
    picks: other.picks,
    segments: other.segments,
    placings: other.placings,
  })
    and every key: AnswerKey {
      if key.1 == user.id { identical(one.answers.row(key), other.answers.row(key)) }
    }
}

// These don't ask access.stet, or a mistake there would change the rule along with the code.
pub spec fn is_on_panel(db: State, user: User, id: Str) -> Bool {
  db.seats.row((id, user.id)) is not none
}

spec fn is_in_studio(user: User) -> Bool { user.role >= Role.producer.rank() }

type Outcome<T, E> = replied(T) | refused(E)

fn outcome<T, E>(call: fn() -> T fails E) -> Outcome<T, E> {
  :replied(call() catch refusal { return :refused(refusal) })
}

pub fn agree<T, E>(one: State, other: State, call: fn(State) -> T fails E) -> ProofOnly<Bool>
    fails nothing {
  (first, second) = (outcome(() => call(one)), outcome(() => call(other)))
  proof_only(identical(first, second))
}

pub fn results_are_sealed(
  one: State,
  other: State,
  user: User,
  id: Text,
  add_on_id: Text,
  scope_id: Text,
) -> ProofOnly<Bool> {
  proved require differ_only_in_secrets(one, other, user)
  proved require if is_on_panel(one, user, id) {
    one.studies.row(id)?.stage != :closed
  } else {
    not is_in_studio(user)
  }

  claim result

  agree(one, other, db => results.get(user, db, id, add_on_id, scope_id))
}

pub fn study_keeps_secrets(one: State, other: State, user: User, id: Text) -> ProofOnly<Bool> {
  proved require differ_only_in_secrets(one, other, user)
  proved require is_on_panel(one, user, id) or not is_in_studio(user)
  claim result

  agree(one, other, db => studies.get(user, db, id))
}

// For someone who isn't in the studio, this covers their whole list.
pub fn list_keeps_secrets(one: State, other: State, user: User) -> ProofOnly<Bool> {
  proved require differ_only_in_secrets(one, other, user) and not is_in_studio(user)
  claim result

  prove identical(access.visits(one, user), access.visits(other, user))
  prove every visit in access.visits(one, user) { visit.part == :tester }
  agree(one, other, db => studies.list(user, db))
}

// A promoted tester's list has the studio's other studies too. But each study whose panel they're
// on has the same entry, at the same place.
pub fn list_entry_keeps_secrets(one: State, other: State, user: User, at: Size) -> ProofOnly<Bool> {
  proved require differ_only_in_secrets(one, other, user)
  proved require studies.list(user, one) returns listed
    and listed.get(at) is some(entry)
    and is_on_panel(one, user, entry.id)
  claim result

  prove identical(access.visits(one, user), access.visits(other, user))
  agree(one, other, db => studies.list(user, db).get(at).map(found => copy found))
}

pub fn panel_keeps_secrets(
  one: State,
  other: State,
  accounts: Members,
  user: User,
  id: Text,
) -> ProofOnly<Bool> {
  proved require differ_only_in_secrets(one, other, user)
  proved require is_on_panel(one, user, id) or not is_in_studio(user)
  claim result

  agree(one, other, db => panel.shown_to(user, db, accounts, id))
}

pub fn link_keeps_secrets(
  one: State,
  other: State,
  user: User,
  id: Text,
  code: Text,
) -> ProofOnly<Bool> {
  proved require differ_only_in_secrets(one, other, user)
  claim result

  agree(one, other, db => links.preview(user, db, id, code))
}

pub fn own_prices_keep_secrets(one: State, other: State, user: User, id: Text) -> ProofOnly<Bool> {
  proved require differ_only_in_secrets(one, other, user)
  claim result

  agree(one, other, db => answers.mine(user, db, id))
}

pub fn giving_keeps_secrets(
  one: State,
  other: State,
  user: User,
  id: Text,
  add_on_id: Text,
  change: Edit<Prices?>,
) -> ProofOnly<Bool> {
  proved require differ_only_in_secrets(one, other, user)
  claim result

  agree(one, other, db => {
    var changed = copy db

    // allow(lost-edit): only the reply matters here.
    answers.give(user, edit changed, id, add_on_id, change)
  })
}

pub fn withdrawing_keeps_secrets(
  one: State,
  other: State,
  user: User,
  id: Text,
  add_on_id: Text,
  seen: Seen<Prices>,
) -> ProofOnly<Bool> {
  proved require differ_only_in_secrets(one, other, user)
  claim result

  agree(one, other, db => {
    var changed = copy db

    // allow(lost-edit): only the reply matters here.
    answers.withdraw(user, edit changed, id, add_on_id, seen)
  })
}

pub fn copying_keeps_secrets(
  take one: State,
  take other: State,
  user: User,
  edit tx: Tx,
  id: Text,
) -> ProofOnly<Bool> {
  proved require differ_only_in_secrets(one, other, user)
  proved require is_on_panel(one, user, id) or not is_in_studio(user)
  claim result

  // allow(lost-edit): only the refusal matters here.
  first = outcome(() => copies.with_panel(user, edit one, edit tx, id))

  // allow(lost-edit): only the refusal matters here.
  second = outcome(() => copies.with_panel(user, edit other, edit tx, id))
  proof_only(first is :refused(_) and identical(first, second))
}

// Each call that changes segments, with any arguments.
pub type SegmentChange =
  | add(SegmentName)
  | rename(Text, Edit<SegmentName>)
  | delete(Seen<Segment>)
  | move(Text?, List<Text>)
  | paste(Text?, Text)

pub fn changing_segments_keeps_secrets(
  one: State,
  other: State,
  user: User,
  edit tx: Tx,
  id: Text,
  change: SegmentChange,
) -> ProofOnly<Bool> {
  proved require differ_only_in_secrets(one, other, user)
  proved require is_on_panel(one, user, id) or not is_in_studio(user)
  claim result

  first = outcome(() => change_segments(copy one, user, edit tx, id, change))
  second = outcome(() => change_segments(copy other, user, edit tx, id, change))
  proof_only(first is :refused(_) and identical(first, second))
}

fn change_segments(take db: State, user: User, edit tx: Tx, id: Text, change: SegmentChange) {
  // allow(lost-edit): only the refusal matters here.
  match change {
    :add(name) => _ = segments.add(user, edit db, edit tx, id, name)
    :rename(segment_id, name) => _ = segments.rename(user, edit db, id, segment_id, name)
    :delete(seen) => segments.delete(user, edit db, id, seen)
    :move(to, tester_ids) => segments.move(user, edit db, id, to, tester_ids)
    :paste(to, addresses) => _ = segments.paste(user, edit db, edit tx, id, to, addresses)
  }
}
