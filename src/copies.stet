// Copying a study with its panel, to ask the same testers again.
import server/backend { Tx, User }
import ./access
import ./panel
import ./roles { Role }
import ./state { State }
import ./studies

// Why someone on a panel isn't put on its copy's.
pub type Reason = disabled | in_studio | withdrawn

// A name goes when its invitation is withdrawn.
pub data LeftOut { key id: Text, name: Text?, reason: Reason }

pub data Copied { study_id: Text, count: Int, left_out: List<LeftOut> }

export mutation with_panel(user: User, edit db: State, edit tx: Tx, id: Text) -> Copied {
  visit = access.visit(db, user, id, :oversee)
  new_id = studies.duplicate(user, edit db, edit tx, id)
  var count = 0, left_out = List<LeftOut>()
  for (_, tester_id) in db.seats.all().under(id).keys() {
    if reason_to_leave_out(tx, tester_id) is some(reason) {
      left_out.push(LeftOut { id: tester_id, name: db.names.get(tester_id), reason })
      continue
    }

    panel.seat(edit db, new_id, tester_id, tx.now)
    count += 1

    // A copy's segments have the same ids as the original's.
    if visit.segment_of(db, tester_id) is some(segment) {
      db.placings.put((new_id, tester_id), segment.id)
    }
  }

  Copied { study_id: new_id, count, left_out }
}

// A promoted tester keeps their seat, and a closed study keeps a withdrawn invitee's. Neither may
// be given a new one.
fn reason_to_leave_out(tx: Tx, tester_id: Str) -> Reason? {
  member = tx.members.get(tester_id) else return :withdrawn
  if member.disabled { return :disabled }
  if member.role >= Role.producer.rank() { :in_studio } else { none }
}
