// Who may see and do what. Queries and mutations get their studies from these functions, and don't
// test the user themselves.
import calls
import server/backend { User }
import server/private_rows
import ../share/parts { Part }
import ../share/prices { Price, Prices }
import ../share/segment_terms { Segment }
import ../share/study_terms { Stage }
import ./roles { Role }
import ./state { AnswerKey, State, Study }

// To `oversee` is to read what's only for the studio, such as who is on the panel. To `segment`
// is to change its segments, or who is in them.
pub type Action = read | see_results | oversee | manage | pick | segment | answer

// The first row that matches wins.
table refusal(action: Action, part: Part, stage: Stage) -> Str? {
  :read                                   | _                       | _               => none
  :see_results                            | :tester                 | :draft or :open => "The results are sealed until the producer closes this study."
  :see_results                            | _                       | _               => none
  :oversee                                | :tester                 | _               => "Only the studio can see that."
  :oversee                                | _                       | _               => none
  :manage or :pick or :segment            | :colleague or :tester   | _               => "Only this study's producer can do that."
  :answer                                 | :producer or :colleague | _               => "Only the testers on this study's panel can give prices."
  :manage or :answer                      | _                       | :closed         => "This study has closed, so nothing in it can change."
  :manage or :pick or :segment or :answer | _                       | _               => none
}

// The page offers picking and changing segments to just those who'd be allowed to, at any stage.
claim every part: Part {
  every stage: Stage {
    part.may_pick() == (refusal(:pick, part, stage) is none)
      and part.may_change_segments() == (refusal(:segment, part, stage) is none)
  }
}

// A study that this user may see. Only this module can make one, so nothing can skip the check.
pub type Visit { pub readonly id: Text, pub readonly study: Study, pub readonly part: Part }

pub fn Visit.may(self, action: Action) -> Bool { refusal(action, @part, @study.stage) is none }

fn part_in(user: User, study: Study, is_seated: Bool) -> Part? {
  // A promotion doesn't give a tester the studio's view of a study that they're part of.
  claim if is_seated { result is none or result == :tester }
  claim if not is_seated and user.role < Role.producer.rank() { result is none }

  if is_seated {
    return if study.stage == :draft { none } else { :tester }
  }

  if study.is_run_by(user.id, user.role) { return :producer }
  if roles.is_in_studio(user.role) { :colleague } else { none }
}

fn find_visit(db: State, user: User, id: Str) -> Visit? {
  study = try db.studies.get(id)
  part = try part_in(user, study, db.seats.has((id, user.id)))
  Visit { id, study, part }
}

// A stranger gets the same answer as for a study that doesn't exist.
pub fn visit(db: State, user: User, id: Str, action: Action) -> Visit {
  spec stage = db.studies.row(id)?.stage
  spec is_on_panel = db.seats.row((id, user.id)) is not none
  spec is_in_charge = user.role >= Role.admin.rank() or db.studies.row(id)?.producer_id == user.id

  claim if succeeds {
    result.id == id
      and identical(db.studies.row(id), some(result.study))
      and (result.part == :tester) == is_on_panel
  }

  // These are the rules in NOTES.md. They don't use `refusal`, so they'd notice a mistake in it.
  claim if is_on_panel {
    succeeds == match action {
      :read => stage is some(:open | :closed)
      :answer => stage == :open
      :see_results => stage == :closed
      :oversee | :manage | :pick | :segment => false
    }
  } else if user.role >= Role.producer.rank() and stage is not none {
    succeeds == match action {
      :read | :see_results | :oversee => true
      :manage => is_in_charge and stage != :closed
      :pick | :segment => is_in_charge
      :answer => false
    }
  } else {
    fails
  }

  found = find_visit(db, user, id)
    else fail calls.not_found("That study isn't here, or you aren't on its panel.")
  if refusal(action, found.part, found.study.stage) is some(reason) { fail calls.forbidden(reason) }
  found
}

// Every study that the user may see, newest first.
pub fn visits(db: State, user: User) -> List<Visit> {
  claim every listed in result {
    visit(db, user, listed.id, :read) returns found and identical(found, listed)
  }

  claim every id: Text {
    if visit(db, user, id, :read) returns _ { result.any(listed => listed.id == id) }
  }

  db.studies.all().reversed().keys().filter_map(id => find_visit(db, user, id))
}

// What's saved under a key, whoever is asking. Only claims can call this.
pub spec fn saved_prices(db: State, key: AnswerKey) -> Prices? {
  stored = try db.answers.row(key)
  stored.read(private_rows.read_as(stored.owner))
}

// The only way to look at saved prices. It's none if there are none, or the user may not see them.
pub fn read_prices(db: State, user: User, key: AnswerKey) -> Prices? {
  spec is_own = key.1 == user.id
  spec saved_stage = db.studies.row(key.0)?.stage
  spec is_closed = saved_stage == :closed
  spec is_on_panel = db.seats.row((key.0, user.id)) is not none

  // Until the study closes, a tester gets nobody's prices but their own, whatever their role.
  claim if is_on_panel and not is_own and not is_closed { result is none }

  // Someone who is neither on the panel nor in the studio never gets any.
  claim if not is_on_panel and user.role < Role.producer.rank() { result is none }

  // Any prices that it gives are the ones that are saved under this key.
  claim result is none or result == saved_prices(db, key)

  // A tester does get their own once the study has opened, and everyone's once it has closed.
  claim if is_on_panel and (is_closed or (is_own and saved_stage == :open)) {
    result == saved_prices(db, key)
  }

  // The studio gets everyone's at any time.
  claim if not is_on_panel and user.role >= Role.producer.rank() and saved_stage is not none {
    result == saved_prices(db, key)
  }

  // This is called for every answer in a study, so it doesn't copy the study as a Visit does.
  is_seated = db.seats.has((key.0, user.id))
  some((some(part), stage)) =
    db.studies.read(key.0, study => (part_in(user, study, is_seated), study.stage)) else return none
  if key.1 != user.id and refusal(:see_results, part, stage) is not none { return none }
  stored = try db.answers.get(key)
  stored.read(private_rows.read_as(stored.owner))
}

pub fn Visit.pick(self, db: State, add_on_id: Str) -> Price? {
  claim if @part == :tester { result is none } else { result == db.picks.row((@id, add_on_id)) }

  if @may(:oversee) { db.picks.get((@id, add_on_id)) } else { none }
}

pub spec fn are_distinct(segments: [Segment]) -> Bool {
  every later in 0..segments.size {
    every earlier in 0..later { segments[earlier].id != segments[later].id }
  }
}

// In the order that they were added. To a tester, a study has none.
pub fn Visit.segments(self, db: State) -> List<Segment> {
  claim are_distinct(result)
  claim if @part == :tester {
    result.is_empty()
  } else {
    every segment: Segment {
      result.has(segment)
        == (db.segments.row((@id, segment.id)) is some(name) and name == segment.name)
    }
  }

  if not @may(:oversee) { return [] }
  db.segments.all().under(@id).to_list().map((((_, id), name)) => Segment { id, name })
}

// The segment that's saved for a tester, whoever is asking. Only claims can call this.
pub spec fn saved_segment(db: State, study_id: Str, tester_id: Str) -> Segment? {
  id = try db.placings.row((study_id, tester_id))
  Segment { id, name: try db.segments.row((study_id, id)) }
}

// To a tester, everyone is in no segment.
pub fn Visit.segment_of(self, db: State, tester_id: Str) -> Segment? {
  claim result == if @part == :tester { none } else { saved_segment(db, @id, tester_id) }

  if not @may(:oversee) { return none }
  id = try db.placings.get((@id, tester_id))
  Segment { id, name: try db.segments.get((@id, id)) }
}

// The study that a link leads to, if the user is on its panel or may join it.
pub fn linked_study(db: State, user: User, id: Str, code: Str) -> Study {
  spec is_on_panel = db.seats.row((id, user.id)) is not none
  spec is_barred = db.bars.row((id, user.id)) is not none
  spec may_join = user.role < Role.producer.rank() and db.removals.row((id, user.id)) is none

  claim if succeeds { identical(db.studies.row(id), some(result)) }
  claim succeeds
    == (not is_barred
      and db.studies.row(id) is some(linked)
      and linked.join_code == code
      and match linked.stage {
        :draft => false
        :open => is_on_panel or may_join
        :closed => is_on_panel
      })

  // This comes first, since the other refusals tell them to wait or to ask the producer.
  check_not_barred(db, id, user.id, "You were")

  no_such_link = calls.not_found("This link doesn't work any more. Ask the producer for a new one.")
  study = db.studies.get(id) else fail no_such_link
  if study.join_code != code { fail no_such_link }
  if study.stage == :draft {
    fail calls.forbidden("This study hasn't opened yet. Keep the link until it does.")
  }

  if db.seats.has((id, user.id)) { return study }

  check_may_be_seated(user.role)
  if study.stage == :closed {
    fail calls.forbidden("This study has closed, so it's too late to join.")
  }

  if db.removals.has((id, user.id)) {
    fail calls.forbidden(
      "You've been removed from this panel. Only its producer can add you again."
    )
  }

  study
}

// `who_was` begins the refusal, as in "You were".
pub fn check_not_barred(db: State, study_id: Str, member_id: Str, who_was: Str) {
  if db.bars.has((study_id, member_id)) {
    fail calls.forbidden(
      "{who_was} in the studio while this study was under way, and so can't be on its panel."
    )
  }
}

pub fn check_may_be_seated(rank: Int) {
  if roles.is_in_studio(rank) {
    fail calls.forbidden(
      "Producers and admins can see everyone's prices, so they can't be on a panel."
    )
  }
}
