// Proves that the results never tell a tester who gave which prices. Nothing calls this code.
part of results

import ./privacy { agree, differ_only_in_secrets }

// The prices that the panel gave for an add-on, and for each, only whether it's the user's own.
spec fn unsigned_prices(db: State, user: User, id: Str, add_on_id: Str) -> List<(Prices, Bool)> {
  unsigned_from(db.seats.all().under(id).keys(), db, user, id, add_on_id)
}

spec fn unsigned_from(
  seats: [(Text, Text)],
  db: State,
  user: User,
  id: Str,
  add_on_id: Str,
) -> List<(Prices, Bool)> {
  seats.filter_map(((_, tester_id)) => {
    prices = try access.saved_prices(db, (id, tester_id, add_on_id))
    (prices, tester_id == user.id)
  })
}

// Deal each add-on's prices out again among the other testers, in any way, and change the studio's
// picks and segments too. Someone on the panel is sent exactly the same results. The deal can
// differ for each add-on, so they can't even tell which prices came from the same person.
pub fn results_are_anonymous(
  one: State,
  other: State,
  user: User,
  id: Text,
  chosen_id: Text,
  scope_id: Text,
) -> ProofOnly<Bool> {
  proved require differ_only_in_secrets(one, other, user) and privacy.is_on_panel(one, user, id)
  proved require every add_on_id: Text {
    is_permutation(
      unsigned_prices(one, user, id, add_on_id),
      unsigned_prices(other, user, id, add_on_id),
    )
  }

  claim result

  prove every visit: Visit {
    every add_on_id: Text {
      if visit.id == id
          and may_see_results(one, user, visit)
          and may_see_results(other, user, visit)
          and answers_to(one, user, visit, add_on_id) returns first
          and answers_to(other, user, visit, add_on_id) returns second {
        identical(first, second)
      }
    }
  } by {
    only_one_order(
      answers_to(one, user, visit, add_on_id),
      answers_to(other, user, visit, add_on_id),
      unsigned_prices(one, user, id, add_on_id),
      unsigned_prices(other, user, id, add_on_id),
    )
  }

  // So each scope's answers are the same too.
  prove every visit: Visit {
    every add_on_id: Text {
      every scope: Scope {
        if visit.id == id
            and may_see_results(one, user, visit)
            and may_see_results(other, user, visit)
            and answers_in(one, user, visit, scope, add_on_id) returns first
            and answers_in(other, user, visit, scope, add_on_id) returns second {
          identical(first, second)
        }
      }
    }
  }

  // Both calls see the same study, as a tester does.
  prove if access.visit(one, user, id, :see_results) returns first
      and access.visit(other, user, id, :see_results) returns second {
    identical(first, second) and first.part == :tester
  }

  // Each finding is worked out from that and the answers.
  prove every visit: Visit {
    every add_on: state.AddOn {
      every scope: Scope {
        if visit.id == id
            and may_see_results(one, user, visit)
            and may_see_results(other, user, visit)
            and finding_for(one, user, visit, scope, add_on) returns first
            and finding_for(other, user, visit, scope, add_on) returns second {
          identical(first, second)
        }
      }
    }
  }

  // A tester's study has no segments to choose or compare.
  prove if get(user, one, id, chosen_id, scope_id) returns first
      and get(user, other, id, chosen_id, scope_id) returns second {
    first.scope == :whole_panel
      and second.scope == :whole_panel
      and first.comparison.is_empty()
      and second.comparison.is_empty()
  }

  agree(one, other, db => get(user, db, id, chosen_id, scope_id))
}

spec fn nameless(unsigned: [(Prices, Bool)]) -> List<Answer> {
  unsigned.map(((prices, is_mine)) => Answer { name: none, is_mine, prices })
}

// A tester's answers can be made from the unsigned prices alone, so they hold nothing more.
proof fn answers_are_nameless(
  seats: [(Text, Text)],
  db: State,
  user: User,
  id: Str,
  add_on_id: Str,
) {
  require privacy.is_on_panel(db, user, id)

  about unsigned_from
  claim identical(
    answers_from(seats, db, user, id, add_on_id),
    nameless(unsigned_from(seats, db, user, id, add_on_id)),
  )

  if seats.size > 0 {
    answers_are_nameless(seats[..seats.size - 1], db, user, id, add_on_id)
  }
}

// Nameless answers only tie if they're equal, so sorting leaves no trace of the order they were in.
proof fn only_one_order(
  first: [Answer],
  second: [Answer],
  first_given: [(Prices, Bool)],
  second_given: [(Prices, Bool)],
) {
  require is_permutation(first_given, second_given)
  require is_permutation(first, nameless(first_given))
    and is_permutation(second, nameless(second_given))
  require is_in_order(first) and is_in_order(second)
  claim identical(first, second)

  prove is_permutation(nameless(first_given), nameless(second_given))
  prove is_permutation(first, second)
  prove every answer in second { answer.name is none }

  permutation_sorted(first, second, (a, b) => a.place() < b.place())
}
