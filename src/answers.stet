// A tester's own prices. Nothing here reads anyone else's, so no reply or refusal can reveal them.
import calls { Edit, Seen }
import server/backend { User }
import server/private_rows { Private }
import ../share/prices { Prices }
import ./access
import ./add_ons { AddOn }
import ./state { State }

pub data Question { add_on: AddOn, answer: Prices? }

export query mine(user: User, db: State, study_id: Text) -> List<Question> {
  visit = access.visit(db, user, study_id, :read)
  visit.study.add_ons.map(add_on => Question {
    add_on: add_ons.shown(add_on),
    answer: access.read_prices(db, user, (study_id, user.id, add_on.id)),
  })
}

// An Edit can't overwrite prices that were given on another device meanwhile.
// allow(mass-assignment): all four prices are the tester's to set.
export mutation give(
  user: User,
  edit db: State,
  study_id: Text,
  add_on_id: Text,
  change: Edit<Prices?>,
) -> Prices? {
  visit = access.visit(db, user, study_id, :answer)
  _ = add_ons.position(visit.study, add_on_id)
  key = (study_id, user.id, add_on_id)
  prices =
    change.over(access.read_prices(db, user, key)) else fail calls.invalid("Give all four prices.")
  db.answers.put(key, Private(user.id, prices))
  prices
}

// allow(mass-assignment): the prices that were seen are only compared.
export mutation withdraw(
  user: User,
  edit db: State,
  study_id: Text,
  add_on_id: Text,
  seen: Seen<Prices>,
) {
  _ = access.visit(db, user, study_id, :answer)
  key = (study_id, user.id, add_on_id)
  seen.check_unchanged(access.read_prices(db, user, key) else return)
  db.answers.remove(key)
}
