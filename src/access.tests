import calls { Seen }
import server/access_test { Customer }
import server/scenarios { TestClient, anonymous }
import server/two_worlds
import ../share/prices { prices_of }
import ../share/study_terms { AddOnDetails, StudyDetails }
import ./add_ons
import ./answers
import ./links
import ./main { play }
import ./panel
import ./people
import ./picks
import ./pictures
import ./segments
import ./studies
import ./results
import ./testing/accounts { give_role, id_of, invited, joined, signed_in }
import ./testing/scenes { launched, opened }
import ./testing/steps { Scene, add_segment, giving, moving, new_code, one_pixel, seated }

// This fails if a user can see or change what's another's, or use what's only for the studio. It
// finds each export by itself, and the list has those that are meant to be shared.
test "each route keeps users apart" with scenarios {
  set_time_limit(5m)
  access_test.run(play, set_up_users, [
    :shared("/_calls/account/join"),
    :shared("/_calls/reset/*"), :shared("/_calls/links/preview"), :shared("/_calls/links/join"),
  ])
}

// The next tests play a scene twice, changing only a secret, and fail if any route then sends an
// outsider something different.
test "only the studio can tell what a member's email address is" with scenarios {
  set_time_limit(5m)
  two_worlds.run(play, worlds => {
    (admin, (bo, _)) = (signed_in("admin"), invited("bo"))
    _ = worlds.secretly_either(
      owner: admin,
      outsiders: [bo, anonymous()],
      () => admin.post_call(Server.people.invite("Ann", "ann@example.com", :tester)),
      () => admin.post_call(Server.people.invite("Ann", "amy@example.com", :tester)),
    )
  })
}

test "nothing that a tester is sent in an open study depends on another's prices" with scenarios {
  set_time_limit(5m)
  two_worlds.run(play, worlds => {
    scene = opened()
    (ann, bo, stranger) = (seated(scene, "ann"), seated(scene, "bo"), joined("mal"))
    _ = worlds.secretly(
      owner: ann,
      outsiders: [bo, stranger, anonymous()],
      () => ann.post_call(giving(scene, scene.caves, prices_of(1, 2, 5, 8))),
    )
    _ = bo.send(giving(scene, scene.caves, prices_of(2, 4, 6, 10)))
    for outsider in [bo, stranger] {
      _ = outsider.post_call(Server.results.get(scene.id, scene.caves))
      _ = outsider.post_call(
        Server.answers.withdraw(scene.id, scene.caves, Seen.of(prices_of(1, 2, 5, 8)))
      )
    }
  })
}

test "nothing that a promoted tester is sent depends on prices or picks" with scenarios {
  set_time_limit(5m)
  two_worlds.run(play, worlds => {
    (scene, ann, bo) = (launched(), signed_in("ann"), signed_in("bo"))
    give_role("bo", :producer)
    _ = worlds.secretly(owner: ann, outsiders: [bo], () => {
      scene.producer.send(Server.picks.set(scene.id, scene.caves, Seen.of(none), 4.99))
      ann.post_call(giving(scene, scene.cloaks, prices_of(1, 2, 5, 8)))
    })
  })
}

test "a tester can't tell who gave which prices, even after the close" with scenarios {
  set_time_limit(5m)
  two_worlds.run(play, worlds => {
    scene = opened()
    (ann, bo, cy) = (seated(scene, "ann"), seated(scene, "bo"), seated(scene, "cy"))
    call = giving(scene, scene.caves, prices_of(1, 2, 5, 8))
    _ = worlds.secretly_either(
      owner: scene.producer,
      outsiders: [bo],
      () => ann.post_call(call),
      () => cy.post_call(call),
    )
    _ = bo.send(giving(scene, scene.caves, prices_of(2, 4, 6, 10)))
    scene.close()
    _ = bo.send(Server.results.get(scene.id, scene.caves))
  })
}

test "a tester can't tell that the studio has picked a price" with scenarios {
  set_time_limit(5m)
  two_worlds.run(play, worlds => {
    scene = opened()
    ann = seated(scene, "ann")
    _ = worlds.secretly(
      owner: scene.producer,
      outsiders: [ann],
      () => scene.producer.post_call(Server.picks.set(scene.id, scene.caves, Seen.of(none), 4.99)),
    )
    usual = prices_of(1, 2, 5, 8)
    for add_on_id in [scene.caves, scene.cloaks] { _ = ann.send(giving(scene, add_on_id, usual)) }
    ann.send(Server.answers.withdraw(scene.id, scene.cloaks, Seen.of(usual)))
    scene.close()
    _ = ann.send(Server.results.get(scene.id, scene.caves))
  })
}

test "a tester can't tell that there are segments, even if they're promoted" with scenarios {
  set_time_limit(10m)
  is_closed = each(false, true)
  two_worlds.run(play, worlds => {
    (scene, ann, bo) = (launched(), signed_in("ann"), signed_in("bo"))
    give_role("ann", :producer)
    _ = worlds.secretly(owner: scene.producer, outsiders: [ann, bo], () => {
      scene.producer.post_call(moving(scene, add_segment(scene, "Payers"), ["ann"]))
    })

    if is_closed { scene.close() }
    for tester in [ann, bo] {
      _ = tester.post_call(Server.results.get(scene.id, "", "none"))
    }
  })
}

// List what a lower role may use after `except`, so that a route that's added later is refused too.
const only_for_admins = """
  /_calls/people/* except /_calls/people/list /_calls/people/invite /_calls/people/withdraw
  /_calls/people/set_disabled
  """

// This is called for each of two users, on one server. If the test can't make an export work, it
// prints a line to add here, and a release waits for that.
fn set_up_users(name: Str) -> Customer {
  (user, signed_out, admin) = (joined(name), joined("old-{name}"), signed_in("admin"))
  expect signed_out.post("/_calls/sign_out", "").status() == 204
  ((clerk, _), (leaver, leaver_id)) =
    (invited("clerk-{name}", :producer), invited("left-{name}", :producer))
  for stage in Stage.all { add_study(clerk, user, name, stage) }
  Customer {
    people: [user],
    staff: [copy admin, copy clerk],  // They may see every user's data.
    staff_only: [
      "/_calls/people/*", "/_calls/studies/create", "/_calls/studies/update",
      "/_calls/studies/duplicate", "/_calls/copies/*",
      "/_calls/studies/delete", "/_calls/add_ons/*",
      "/_calls/links/switch", "/_calls/panel/*",
      "/_calls/picks/*", "/_calls/segments/*",
      "/_calls/pictures/*", "/_calls/stages/*",
    ],
    refused: [(signed_out, "/_calls/account/my_name"), (clerk, only_for_admins)],
    leavers: [(leaver, admin.new_call(Server.people.set_disabled(leaver_id, true)))],
  }
}

fn add_study(producer: TestClient, tester: TestClient, name: Str, stage: Stage) {
  id = producer.send(Server.studies.create(StudyDetails {
    game: "{name} game",
    title: "{name} study",
  }))

  caves = producer.send(Server.add_ons.add(id, AddOnDetails { name: "{name} caves" }))
  cloaks = producer.send(Server.add_ons.add(id, AddOnDetails { name: "{name} cloaks" }))
  scene = Scene { producer, id, caves, cloaks }
  producer.send(Server.panel.add(id, [id_of(producer, name)]))
  producer.send(Server.picks.set(id, caves, Seen.of(none), 4.99))
  payers = add_segment(scene, "{name} payers")
  producer.send(Server.segments.move(id, payers.id, [id_of(producer, name)]))
  _ = producer.send(Server.segments.paste(id, payers.id, "{name}@example.com"))
  producer.send(Server.segments.delete(id, Seen.of(add_segment(scene, "{name} lapsed"))))
  producer.send(Server.pictures.set(id, caves, one_pixel()))
  producer.send(Server.add_ons.move(id, cloaks, caves))
  if stage == :draft {
    producer.send(Server.pictures.remove(id, Seen.of(scene.summary().add_ons[1])))
    producer.send(Server.add_ons.remove(id, Seen.of(scene.summary().add_ons[0])))
    return
  }

  scene.open()
  code = new_code(scene)
  _ = tester.send(Server.links.preview(id, code))
  tester.send(Server.links.join(id, code))
  _ = tester.send(giving(scene, caves, prices_of(1, 2, 5, 8)))
  if stage == :closed { scene.close() }
}
