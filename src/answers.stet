// A tester's own prices. Nothing here reads anyone else's, so no reply or refusal can reveal them.
import calls { Edit, Seen }
import server/backend { User }
import server/private_rows { Private }
import ../share/prices { Prices }
import ./access
import ./add_ons { AddOn }
import ./state { State }

pub data Question { add_on: AddOn, answer: Prices? }

export query mine(user: User, db: State, study_id: Text) -> List<Question> {
  claim succeeds == access.visit(db, user, study_id, :read) returns _

  // Each add-on comes with what the user saved for it.
  claim if succeeds {
    db.studies.row(study_id) is some(study)
      and result.size == study.add_ons.size
      and every i, add_on in study.add_ons {
        result[i].add_on.id == add_on.id
          and result[i].answer == access.saved_prices(db, (study_id, user.id, add_on.id))
      }
  }

  visit = access.visit(db, user, study_id, :read)
  visit.study.add_ons.map(add_on => Question {
    add_on: add_ons.shown(add_on),
    answer: access.read_prices(db, user, (study_id, user.id, add_on.id)),
  })
}

// An Edit can't overwrite prices that were given on another device meanwhile.
// allow(mass-assignment): all four prices are the tester's to set.
export mutation give(
  user: User,
  edit db: State,
  study_id: Text,
  add_on_id: Text,
  change: Edit<Prices?>,
) -> Prices? {
  spec own_key = (study_id, user.id, add_on_id)
  spec may_answer = (old db).seats.row((study_id, user.id)) is not none
    and (old db).studies.row(study_id) is some(study)
    and study.stage == :open
    and study.add_ons.any(add_on => add_on.id == add_on_id)

  // Unless their screen is behind, a tester's prices are accepted, and saved just as they were
  // sent.
  claim if may_answer and change.over(access.saved_prices(old db, own_key)) returns some(sent) {
    succeeds and result == sent and access.saved_prices(db, own_key) == sent
  }

  claim db.answers.differs_only_at(old db.answers, own_key)

  visit = access.visit(db, user, study_id, :answer)
  _ = add_ons.position(visit.study, add_on_id)
  key = (study_id, user.id, add_on_id)
  prices =
    change.over(access.read_prices(db, user, key)) else fail calls.invalid("Give all four prices.")
  db.answers.put(key, Private(user.id, prices))
  prices
}

// allow(mass-assignment): the prices that were seen are only compared.
export mutation withdraw(
  user: User,
  edit db: State,
  study_id: Text,
  add_on_id: Text,
  seen: Seen<Prices>,
) {
  spec own_key = (study_id, user.id, add_on_id)

  // Unless their screen is behind, a tester can take their prices back until the close.
  claim if access.visit(old db, user, study_id, :answer) returns _
      and access.saved_prices(old db, own_key) is some(given)
      and seen.check_unchanged(given) returns _ {
    succeeds
  }

  claim if succeeds { access.saved_prices(db, own_key) is none }
  claim db.answers.differs_only_at(old db.answers, own_key)

  _ = access.visit(db, user, study_id, :answer)
  key = (study_id, user.id, add_on_id)
  seen.check_unchanged(access.read_prices(db, user, key) else return)
  db.answers.remove(key)
}
