// These tests break each rule in `State.rules` on purpose. The mutations never do, so nothing else
// would notice if a rule were weakened or removed.
import system
import ../share/prices { prices_of }

fn study_at(stage: Stage) -> Study {
  Study {
    producer_id: "pia",
    details: StudyDetails { game: "Vale", title: "Launch" },
    stage,
    add_ons: [AddOn { id: "caves", details: AddOnDetails { name: "Caves" } }],
  }
}

// Pia's study has the id "s", and Ann and Bo are on its panel. Only Ann has answered.
fn state_at(stage: Stage) -> State {
  var sample = State {}
  for id in ["admin", "pia", "quin", "ann", "bo", "cy", "di", "mal"] { sample.names.insert(id, id) }
  sample.studies.insert("s", study_at(stage))
  for tester_id in ["ann", "bo"] { seat(edit sample, tester_id) }
  answer(edit sample, "ann")
  sample
}

table role_of(user_id: Str) -> Role {
  "admin"         => :admin
  "pia" or "quin" => :producer
  else            => :tester
}

fn is_allowed(user_id: Str, stage: Stage, make_edit: fn(edit State)) -> Bool {
  is_allowed_from(state_at(stage), user_id, make_edit)
}

fn is_allowed_from(before: State, user_id: Str, make_edit: fn(edit State)) -> Bool {
  role = role_of(user_id).rank()
  var after = copy before, tx = saved_state.fake_tx(user_id, Moment.epoch(), role)
  make_edit(edit after)
  saved_state.run_rules(before, after, edit tx)
  tx.broken_rule is none
}

test "only the studio can set someone else's name" {
  expect is_allowed(each("ann", "pia"), :draft, db => db.names.put("ann", "Ann"))
  expect not is_allowed("bo", :draft, db => db.names.put("ann", "Ann"))
}

test "only its producer or an admin changes a study" {
  expect is_allowed(each("pia", "admin"), :draft, db => db.studies.put("s", study_at(:open)))
  expect not is_allowed(each("quin", "ann", ""), :draft, db => db.studies.put("s", study_at(:open)))
  expect not is_allowed("quin", :draft, db => db.studies.put("new", study_at(:draft)))

  anns_own = Study { ..study_at(:draft), producer_id: "ann" }
  expect not is_allowed("ann", :draft, db => db.studies.put("new", anns_own))
  expect not may_edit_study(:draft, study => { study.producer_id = "quin" })
}

fn seat(edit db: State, tester_id: Str) { db.seats.put(("s", tester_id), Moment.epoch()) }

test "a study's producer decides who is on its panel" {
  expect is_allowed(each("pia", "admin"), :open, db => seat(edit db, "cy"))
  expect not is_allowed(each("quin", "ann", "cy"), :open, db => seat(edit db, "cy"))
  expect not is_allowed("bo", :open, db => db.seats.remove(("s", "bo")))
}

test "a study only waits for testers who have accounts" {
  stage = Stage.all[each(0..3)]
  expect not is_allowed("pia", stage, db => seat(edit db, "nobody"))
  expect is_allowed("pia", stage, db => db.names.remove("bo")) == (stage == :closed)
  expect is_allowed("pia", stage, db => db.names.remove("cy"))
}

fn bar(edit db: State, tester_id: Str) { db.bars.put(("s", tester_id), Moment.epoch()) }

test "nobody is on a panel that they're barred from" {
  var before = state_at(:open)
  before.studies.put("s", Study { ..study_at(:open), join_code: "code" })
  bar(edit before, "cy")
  expect not is_allowed_from(before, each("pia", "admin", "cy"), db => seat(edit db, "cy"))
  expect is_allowed_from(before, "pia", db => seat(edit db, "di"))
  expect not is_allowed("admin", :open, db => bar(edit db, "bo"))
  expect is_allowed("admin", :open, db => bar(edit db, "di"))
}

test "a bar lasts as long as its study" {
  var before = State {}
  before.studies.insert("s", study_at(:draft))
  bar(edit before, "cy")
  expect not is_allowed_from(before, each("pia", "admin", "cy"), db => db.bars.remove(("s", "cy")))
  expect is_allowed_from(before, "pia", db => {
    db.studies.remove("s")
    db.bars.remove(("s", "cy"))
  })
}

// An account with no password would count as an invitation.
fn some_password() -> members.PasswordHash {
  with Fs, Disk, FileInfo, FileControl = system.FakeDisk() {
    with saved_state.Store = database.open_in("data") {
      members.hash_password("a-password", database)
    }
  }
}

// The admin gives a role to a new account, in a change that also makes this edit.
fn may_give_role(role: Role, stage: Stage, make_edit: fn(edit State, Str)) -> Bool {
  var tx = saved_state.fake_tx("admin", Moment.epoch(), Role.admin.rank())
  id = members.add_account(edit tx, "ed@example.com", some_password(), database).id
  members.set_role(edit tx, id, role.rank(), members.allowed_by_app(), database)
  before = state_at(stage)
  var after = copy before
  make_edit(edit after, id)
  saved_state.run_rules(before, after, edit tx)
  tx.broken_rule is none
}

test "whoever is made a tester is barred from the studies that they could watch" {
  stage = Stage.all[each(0..3)]
  expect may_give_role(:tester, stage, (_, _) => {}) == (stage == :closed)
  expect may_give_role(:tester, stage, (db, id) => bar(edit db, id))
}

test "a change of role alters no panel and no prices" {
  expect may_give_role(:producer, :open, (_, _) => {})
  expect not may_give_role(:producer, :open, (db, _) => db.seats.remove(("s", "bo")))
  expect not may_give_role(:producer, :open, (db, _) => seat(edit db, "cy"))
}

fn add_member(edit tx: saved_state.Tx, name: Str, role: Role, is_invited: Bool) -> Text {
  password = if is_invited { members.no_password() } else { some_password() }
  id = members.add_account(edit tx, "{name}@example.com", password, database).id
  members.set_role(edit tx, id, role.rank(), members.allowed_by_app(), database)
  id
}

test "an invitation has a studio role only while its giver is an admin" {
  var tx = saved_state.fake_tx("admin", Moment.epoch(), Role.admin.rank()), after = State {}
  (eves_role, is_disabled) = (each(Role.admin, Role.producer), each(false, true))
  (jos_role, is_invited) = (each(Role.tester, Role.producer, Role.admin), each(false, true))
  eve = add_member(edit tx, "eve", eves_role, false)
  if is_disabled {
    members.disable(edit tx, eve, members.allowed_by_app(), database)
  }

  after.role_givers.put(add_member(edit tx, "jo", jos_role, is_invited), eve)
  saved_state.run_rules(State {}, after, edit tx)

  // The next rule is broken too, since it isn't Eve who makes this change.
  expect (tx.broken_rule is some(broken) and "{broken}".contains("while its giver is an admin"))
    == (is_invited and jos_role != :tester and (is_disabled or eves_role != :admin))
}

test "whoever gives an invitation a studio role is saved as its giver" {
  var tx = saved_state.fake_tx("pia", Moment.epoch(), Role.producer.rank()), after = State {}
  (role, giver) = (each(Role.tester, Role.producer), each("pia", "quin", ""))
  jo = add_member(edit tx, "jo", role, true)
  if giver != "" { after.role_givers.put(jo, giver) }
  saved_state.run_rules(State {}, after, edit tx)
  expect (tx.broken_rule is none) == (role == :tester or giver == "pia")
}

test "a study goes from draft to open to closed" {
  (from, to) = (Stage.all[each(0..3)], Stage.all[each(0..3)])
  expect is_allowed("pia", from, db => db.studies.put("s", study_at(to)))
    == (Int(to) - Int(from) is 0 | 1)
  expect is_allowed("pia", from, db => db.studies.put("new", study_at(to))) == (to == :draft)
}

test "a study that has prices isn't deleted" {
  expect not is_allowed("pia", :open, db => db.studies.remove("s"))
}

fn may_edit_study(stage: Stage, make_edit: fn(edit Study)) -> Bool {
  is_allowed("pia", stage, db => { _ = db.studies.update("s", make_edit) })
}

test "an opened study keeps its add-ons and its currency" {
  stage = Stage.all[each(0..3)]
  expect may_edit_study(stage, study => { study.details.currency = :eur }) == (stage == :draft)
  expect may_edit_study(stage, study => { study.add_ons[0].details.name = "Pits" })
    == (stage == :draft)

  fox = AddOn { id: "fox", details: AddOnDetails { name: "Fox" } }
  expect may_edit_study(stage, study => study.add_ons.push(fox)) == (stage == :draft)
  expect may_edit_study(stage, study => study.add_ons.clear()) == (stage == :draft)
}

test "a closed study never changes" {
  expect not may_edit_study(:closed, study => { study.details.title = "Spring" })
  expect not is_allowed("ann", :closed, db => db.answers.remove(("s", "ann", "caves")))
  expect not is_allowed("admin", :closed, db => seat(edit db, "cy"))
  expect not is_allowed("admin", :closed, db => db.seats.remove(("s", "bo")))
}

test "a closed study isn't deleted, even if it has no prices" {
  stage = Stage.all[each(0..3)]
  var before = State {}
  before.studies.insert("s", study_at(stage))
  expect is_allowed_from(before, "pia", db => db.studies.remove("s")) == (stage != :closed)
}

fn answer(edit db: State, tester_id: Str, add_on_id: Str = "caves") {
  db.answers.put(("s", tester_id, add_on_id), Private(tester_id, prices_of(1, 2, 3, 4)))
}

test "testers give only their own prices, in an open study" {
  expect is_allowed("bo", :open, db => answer(edit db, "bo"))
  expect not is_allowed(each("ann", "pia", "admin"), :open, db => answer(edit db, "bo"))
  expect not is_allowed("bo", each(:draft, :closed), db => answer(edit db, "bo"))
  expect not is_allowed("bo", :open, db => answer(edit db, "bo", "made-up"))
  expect not is_allowed(each("pia", "bo"), :open, db => db.answers.remove(("s", "ann", "caves")))
  expect is_allowed("ann", :open, db => db.answers.remove(("s", "ann", "caves")))
}

test "only the panel's prices are kept" {
  expect not is_allowed("cy", :open, db => answer(edit db, "cy"))
  expect not is_allowed("pia", :open, db => db.seats.remove(("s", "ann")))
  expect is_allowed("pia", :open, db => db.seats.remove(("s", "bo")))
}

test "a link lets a tester seat only themselves, and not once they've been removed" {
  var before = state_at(:open)
  before.studies.put("s", Study { ..study_at(:open), join_code: "code" })
  before.removals.put(("s", "mal"), Moment.epoch())
  expect is_allowed_from(before, "cy", db => seat(edit db, "cy"))
  expect not is_allowed_from(before, "cy", db => seat(edit db, "di"))
  expect not is_allowed_from(before, "quin", db => seat(edit db, "quin"))
  expect not is_allowed_from(before, "mal", db => seat(edit db, "mal"))
  expect not is_allowed_from(before, "mal", db => db.removals.remove(("s", "mal")))
  expect not is_allowed_from(before, "bo", db => db.seats.remove(("s", "bo")))

  before.studies.put("s", Study { ..study_at(:draft), join_code: "code" })
  expect not is_allowed_from(before, "cy", db => seat(edit db, "cy"))
}

test "only a study's producer picks its prices" {
  expect is_allowed(each("pia", "admin"), :closed, db => db.picks.put(("s", "caves"), 4.99))
  expect not is_allowed(each("quin", "ann"), :closed, db => db.picks.put(("s", "caves"), 4.99))

  var before = state_at(:closed)
  before.picks.put(("s", "caves"), 4.99)
  expect not is_allowed_from(before, "quin", db => db.picks.remove(("s", "caves")))
}

fn add_payers(edit db: State) { db.segments.put(("s", "payers"), "Payers") }

test "only a study's producer changes its segments" {
  expect is_allowed(each("pia", "admin"), :closed, db => add_payers(edit db))
  expect not is_allowed(each("quin", "ann"), :closed, db => add_payers(edit db))

  var before = state_at(:closed)
  add_payers(edit before)
  expect not is_allowed_from(before, "quin", db => db.segments.remove(("s", "payers")))
}

fn place(edit db: State, tester_id: Str) { db.placings.put(("s", tester_id), "payers") }

// Bo is in Payers.
fn with_a_payer() -> State {
  var sample = state_at(:open)
  add_payers(edit sample)
  place(edit sample, "bo")
  sample
}

test "only a study's producer moves its testers" {
  expect is_allowed_from(with_a_payer(), each("pia", "admin"), db => place(edit db, "ann"))
  other = each("quin", "ann", "bo")
  expect not is_allowed_from(with_a_payer(), other, db => place(edit db, "ann"))
  expect not is_allowed_from(with_a_payer(), other, db => db.placings.remove(("s", "bo")))
}

test "only the panel is in segments, and only in its study's" {
  expect not is_allowed("pia", :open, db => place(edit db, "ann"))
  expect not is_allowed_from(with_a_payer(), "pia", db => place(edit db, "cy"))
  (loses_seat, is_taken_out) = (each(false, true), each(false, true))
  is_saved = is_allowed_from(with_a_payer(), "pia", db => {
    if loses_seat { db.seats.remove(("s", "bo")) } else { db.segments.remove(("s", "payers")) }
    if is_taken_out { db.placings.remove(("s", "bo")) }
  })

  expect is_saved == is_taken_out
}

fn start_quins(edit db: State) {
  db.studies.put("new", Study { ..study_at(:draft), producer_id: "quin" })
  db.segments.put(("new", "payers"), "Payers")
  db.seats.put(("new", "ann"), Moment.epoch())
}

test "starting a study lets a producer fill its panel and its segments, and no other study's" {
  study_id = each("new", "s", "missing")
  may_seat = is_allowed_from(with_a_payer(), "quin", db => {
    start_quins(edit db)
    db.seats.put((study_id, "cy"), Moment.epoch())
  })

  may_place = is_allowed_from(with_a_payer(), "quin", db => {
    start_quins(edit db)
    db.placings.put((study_id, "ann"), "payers")
  })

  may_segment = is_allowed_from(with_a_payer(), "quin", db => {
    start_quins(edit db)
    db.segments.put((study_id, "free"), "Free")
  })

  expect may_seat == (study_id == "new") and may_place == (study_id == "new")
  expect may_segment == (study_id == "new")
}
