// The price that the studio has settled on for an add-on. Testers are never sent it.
import calls { Seen }
import server/backend { User }
import ../share/prices { Price }
import ./access
import ./add_ons
import ./state { State }

// With no `price`, the pick is cleared.
export mutation set(
  user: User,
  edit db: State,
  study_id: Text,
  add_on_id: Text,
  seen: Seen<Price?>,
  price: Price?,
) {
  visit = access.visit(db, user, study_id, :pick)
  _ = add_ons.position(visit.study, add_on_id)
  key = (study_id, add_on_id)
  seen.check_unchanged(db.picks.get(key))
  if price is some(picked) { db.picks.put(key, picked) } else { db.picks.remove(key) }
}
