// Who may see and do what. Queries and mutations get their studies from these functions, and don't
// test the user themselves.
import server/backend { User }
import ./roles { Role }
import ./state { State, Study }

// A study that this user may see. Only this module can make one, so nothing can skip the check.
pub type Visit { pub readonly id: Text, pub readonly study: Study }

// Every study that the user may see, newest first.
pub fn visits(db: State, user: User) -> List<Visit> {
  if user.role < Role.producer.rank() { return [] }
  db.studies.all().reversed().map(row => Visit { id: row.key(), study: row.value() })
}
