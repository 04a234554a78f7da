// What a study's panel thinks of each add-on.
import server/backend { User }
import ../share/fairest { Fairest, fairest_prices }
import ../share/prices { Opinion, Price, Prices }
import ./access { Visit }
import ./account
import ./add_ons { AddOn }
import ./state { State }

// `fairest` is none until someone has answered.
pub data Finding { add_on: AddOn, answer_count: Int, fairest: Fairest?, pick: Price? }

// Only the studio is sent a `name`.
pub data Answer { name: Text?, is_mine: Bool, prices: Prices }

// A finding for every add-on, and the answers for the one that's `chosen`.
pub data Results { findings: List<Finding>, chosen: Finding?, answers: List<Answer> }

// If no add-on has this id, the first is chosen.
export query get(user: User, db: State, study_id: Text, add_on_id: Text) -> Results {
  visit = access.visit(db, user, study_id, :see_results)
  findings = visit.study.add_ons.map(add_on => {
    panel = answers_to(db, user, visit, add_on.id).map(answer => answer.prices)
    Finding {
      add_on: add_ons.shown(add_on),
      answer_count: panel.size,
      fairest: fairest_prices(panel),
      pick: visit.pick(db, add_on.id),
    }
  })

  chosen = findings.first_where(it => it.add_on.id == add_on_id)
    else findings.first()
    else return Results { findings, chosen: none, answers: [] }
  Results { findings, chosen, answers: answers_to(db, user, visit, chosen.add_on.id) }
}

// These are in order of price, so their order says nothing about who gave them.
fn answers_to(db: State, user: User, visit: Visit, add_on_id: Str) -> List<Answer> {
  answers = db.seats.all().under(visit.id).keys().filter_map(((_, tester_id)) => {
    prices = try access.read_prices(db, user, (visit.id, tester_id, add_on_id))
    name = if visit.may(:oversee) { some(account.name_of(db, tester_id)) } else { none }
    Answer { name, is_mine: tester_id == user.id, prices }
  })

  answers.sorted_by(
    answer => (Opinion.all.map(opinion => answer.prices.cents_for(opinion)), answer.is_mine)
  )
}
