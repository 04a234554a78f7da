// The studio's own notes on how a panel splits. Testers are never sent them.
import calls { Edit, Seen }
import unicode
import server/backend { Tx, User }
import ../share/segment_terms { Segment, SegmentName, max_pasted, max_segments, scopes_among }
import ./access
import ./state { State }

export mutation add(
  user: User,
  edit db: State,
  edit tx: Tx,
  study_id: Text,
  name: SegmentName,
) -> Text {
  claim identical(db, State { ..old db, segments: db.segments })

  others = access.visit(db, user, study_id, :segment).segments(db)
  if others.size >= max_segments {
    fail calls.invalid("A study can have up to {max_segments} segments.")
  }

  id = tx.new_id()
  db.segments.insert((study_id, id), free_name(name, others))
  id
}

export mutation rename(
  user: User,
  edit db: State,
  study_id: Text,
  id: Text,
  change: Edit<SegmentName>,
) -> SegmentName {
  claim identical(db, State { ..old db, segments: db.segments })
  claim db.segments.differs_only_at(old db.segments, (study_id, id))

  others = access.visit(db, user, study_id, :segment).segments(db).filter(other => other.id != id)
  name = free_name(change.over(saved_name(db, study_id, id)), others)
  db.segments.put((study_id, id), name)
  name
}

export mutation delete(user: User, edit db: State, study_id: Text, seen: Seen<Segment>) {
  claim identical(db, State { ..old db, segments: db.segments, placings: db.placings })
  claim db.segments.differs_only_at(old db.segments, (study_id, seen.value.id))

  // Its testers are in no segment, and everyone else stays where they were.
  claim if succeeds {
    every key: (Text, Text) {
      was = (old db).placings.row(key)
      db.placings.row(key) == if key.0 == study_id and was == seen.value.id { none } else { was }
    }
  }

  _ = access.visit(db, user, study_id, :segment)
  id = seen.value.id
  seen.check_unchanged(Segment { id, name: saved_name(db, study_id, id) })
  db.segments.remove((study_id, id))
  spec placings_before = db.placings
  placed = db.placings.all().under(study_id).keys()
  for done, key in placed {
    invariant every place: (Text, Text) {
      was = placings_before.row(place)
      db.placings.row(place) == if placed[..done].has(place) and was == id { none } else { was }
    }

    if db.placings.get(key) == id { db.placings.remove(key) }
  }
}

// With no `segment_id`, they go to "No segment".
export mutation move(
  user: User,
  edit db: State,
  study_id: Text,
  segment_id: Text?,
  tester_ids: List<Text>,
) {
  claim identical(db, State { ..old db, placings: db.placings })
  claim succeeds
    == (access.visit(old db, user, study_id, :segment) returns _
      and (if segment_id is some(id) { db.segments.row((study_id, id)) is not none })
      and every id in tester_ids { db.seats.row((study_id, id)) is not none })

  // They all move or none of them does, and nobody else moves.
  claim every key: (Text, Text) {
    is_moved = succeeds and key.0 == study_id and tester_ids.has(key.1)
    db.placings.row(key) == if is_moved { segment_id } else { (old db).placings.row(key) }
  }

  _ = access.visit(db, user, study_id, :segment)
  if segment_id is some(id) and not db.segments.has((study_id, id)) {
    fail calls.not_found("That segment has been deleted, so nobody was moved.")
  }

  if not tester_ids.all(id => db.seats.has((study_id, id))) {
    fail calls.not_found("One of them has left the panel, so nobody was moved.")
  }

  for tester_id in tester_ids {
    key = (study_id, tester_id)
    if segment_id is some(id) { db.placings.put(key, id) } else { db.placings.remove(key) }
  }
}

// `unmatched` has each other entry once, as it was first written.
pub data Matches { count: Int, unmatched: List<Text> }

// Moves everyone on the panel whose email address is in the list.
export mutation paste(
  user: User,
  edit db: State,
  edit tx: Tx,
  study_id: Text,
  segment_id: Text?,
  addresses: Text,
) -> Matches {
  claim identical(db, State { ..old db, placings: db.placings })
  claim if fails {
    every key: (Text, Text) { db.placings.row(key) == (old db).placings.row(key) }
  }

  _ = access.visit(db, user, study_id, :segment)
  entries = entries_in(addresses)
  var tester_ids = List<Text>(), matched = Set<Text>()
  for (_, tester_id) in db.seats.all().under(study_id).keys() {
    // A closed study keeps the seat of someone whose invitation has been withdrawn.
    member = tx.members.get(tester_id) else continue
    address = address_key(member.name)
    if entries.has(address) {
      tester_ids.push(tester_id)
      matched.add(address)
    }
  }

  move(user, edit db, study_id, segment_id, tester_ids)
  entries_left = entries.filter((address, _) => not matched.has(address))
  Matches { count: tester_ids.size, unmatched: entries_left.values() }
}

// Accounts are told apart in this way too. `name_key` would take "ß" for "ss".
fn address_key(address: Str) -> Text { unicode.fold_simple(address) }

// Each entry as it was first written, by its `address_key`.
fn entries_in(pasted: Str) -> Map<Text, Text> {
  var entries = Map<Text, Text>()
  for part in unicode.split_where(pasted, c => c is ',' | ';' or c.is_space()) {
    entry = unicode.trim(part)  // A list from a file may begin with a byte order mark.
    if entry.is_empty() { continue }
    _ = entries.get_or_insert(address_key(entry), entry)
    if entries.size > max_pasted {
      fail calls.invalid(
        "That's more than {max_pasted.with_commas()} addresses, so nobody was moved."
      )
    }
  }

  entries
}

fn saved_name(db: State, study_id: Str, id: Str) -> SegmentName {
  db.segments.get((study_id, id)) else fail calls.not_found("That segment has been deleted.")
}

// The name as it's saved, unless it could be taken for another choice in the results.
fn free_name(typed: SegmentName, others: [Segment]) -> SegmentName {
  taken = scopes_among(others)
  key = unicode.name_key(typed)
  if taken.first_where(scope => unicode.name_key(scope.label()) == key) is some(clash) {
    fail calls.invalid("The name \"{clash.label()}\" is already in use.", field: "name")
  }

  Text(unicode.trim(typed))
}
