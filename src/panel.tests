import calls { Edit }
import test_tabs { css }
import server/scenarios
import ../share/prices { prices_of }
import ./account
import ./main { play }
import ./people
import ./studies
import ./testing/accounts { give_role, id_of, invited }
import ./testing/scenes { drafted, opened }
import ./testing/steps { Scene, add_segment, giving, seated, seated_invitee, testers }
import ./testing/tabs { found_by, open_panel, open_study }

with scenarios

test "a producer picks testers for the panel, and removes one" with test_tabs {
  play(() => {
    scene = drafted()
    _ = (seated(scene, "cy"), invited("ann"), invited("bo"))
    tab = open_study(scene.producer, scene)
    tab.click("Panel")
    tab.type("Testers to add", "example")
    expect tab.texts(css("[role=option]")).sorted()
      == ["ann (ann@example.com)", "bo (bo@example.com)"]
    tab.click("ann (ann@example.com)")
    tab.click("Add to the panel")
    expect tab.texts(css("tbody b")) == ["ann", "cy"]
    tab.click("Remove cy")
    tab.click(css("dialog button", text: "Remove"))
    expect tab.texts(css("tbody b")) == ["ann"]
  })
}

test "nobody from the studio is put on a panel, and nobody is on it twice" {
  play(() => {
    (scene, (_, ann), (_, quin)) = (drafted(), invited("ann"), invited("quin", :producer))
    expect scene.producer.send(Server.panel.add(scene.id, [ann, quin])) fails e
      and e.message.contains("can't be on a panel")
    expect scene.producer.send(Server.panel.add(scene.id, ["nobody"])) fails e
      and e.kind is :not_found
    expect testers(scene).is_empty()
    scene.producer.send(Server.panel.add(scene.id, [ann, ann]))
    expect testers(scene).size == 1
  })
}

test "a tester can't see a draft, even if they're on its panel" {
  play(() => {
    scene = drafted()
    ann = seated(scene, "ann")
    expect ann.send(Server.studies.list()).is_empty()
    expect ann.send(Server.studies.get(scene.id)) fails e and e.kind is :not_found
  })
}

test "a panel has at most 500 testers" {
  var db = State {}
  for number in 1..=500 { seat(edit db, "s", "{number}", Moment.epoch()) }
  expect seat(edit db, "s", "late", Moment.epoch()) fails e and e.message.contains("more than 500")
  seat(edit db, "other", "late", Moment.epoch())
}

test "a study doesn't wait for someone whose invitation has been withdrawn" {
  play(() => {
    scene = opened()
    _ = seated(scene, "ann")
    scene.producer.send(Server.people.withdraw(seated_invitee(scene, "typo")))
    expect testers(scene).map(tester => tester.name) == ["ann"]
    expect scene.summary().progress.total == 1
  })
}

test "withdrawing an invitation changes neither another producer's panel nor a closed one" {
  play(() => {
    (scene, (quin, _)) = (opened(), invited("quin", :producer))
    id = seated_invitee(scene, "typo")
    quins = quin.send(Server.studies.duplicate(scene.id))
    quin.send(Server.panel.add(quins, [id]))
    expect quin.send(Server.people.withdraw(id)) fails e
      and e.message.contains("a study that you don't run")
    expect testers(scene).size == 1 and quin.send(Server.panel.get(quins)).testers.size == 1

    scene.close()
    quin.send(Server.people.withdraw(id))
    expect quin.send(Server.panel.get(quins)).testers.is_empty()
    expect testers(scene).map(tester => (tester.name[..], tester.email))
      == [("Invitation withdrawn", none)]
  })
}

// ## Telling testers apart

const address_cells = "tbody .person small"

// Their address begins with `login`, and they've priced Caves.
fn seat_named(scene: Scene, login: Str, name: account.UserName) {
  tester = seated(scene, login)
  _ = tester.send(Server.account.rename(Edit.of(Text(login), name)))
  _ = tester.send(giving(scene, scene.caves, prices_of(1, 2, 3, 4)))
}

test "two testers with one name are told apart, found and removed by their addresses"
    with test_tabs {
  play(() => {
    (scene, (quin, _)) = (opened(), invited("quin", :producer))
    for login in ["alex1", "alex2"] { seat_named(scene, login, "Alex") }
    tab = open_panel(scene.producer, scene)
    for reader in [open_panel(quin, scene), copy tab] {
      expect reader.texts(css("tbody b")) == ["Alex", "Alex"]
      expect found_by(reader, "Alex", address_cells) == ["alex1@example.com", "alex2@example.com"]
      expect found_by(reader, "alex2", address_cells) == ["alex2@example.com"]
    }

    tab.click("Remove Alex")
    expect tab.has_text(css("dialog"), "Remove Alex (alex2@example.com) from the panel?")
    tab.click(css("dialog button", text: "Remove"))
    expect testers(scene).map(tester => (tester.id, tester.answered))
      == [(id_of(scene.producer, "alex1"), 1)]
  })
}

test "a withdrawn invitation shows no address, even once that address is someone's again"
    with test_tabs {
  play(() => {
    scene = opened()
    (id, _) = (seated_invitee(scene, "typo"), seated(scene, "ann"))
    scene.close()
    scene.producer.send(Server.people.withdraw(id))
    _ = invited("typo")
    tab = open_panel(scene.producer, scene)
    expect tab.texts(css("tbody b")) == ["ann", "Invitation withdrawn"]
    expect tab.texts(css("tbody small")) == ["ann@example.com"]
    expect found_by(tab, "typo", address_cells).is_empty()
      and not tab.is_visible("Invitation withdrawn")
  })
}

test "on a phone, the Panel and its question fit the screen, with all of a long address"
    with test_tabs {
  set_time_limit(2m)
  play(() => {
    scene = opened()
    login = "w".repeat(each(5, 64))
    seat_named(scene, login, "Alex")
    _ = add_segment(scene, "Payers")
    tab = open_panel(scene.producer, scene)
    tab.resize(390, 800)
    address = tab.bounding_box(css("tbody small"))
    expect address.x + address.width <= 390.0
    for part in ["html", "div:has(> table)", "tbody .identity"] {
      expect not tab.overflows_horizontally(css(part))
    }

    tab.click("Remove Alex")
    expect not tab.overflows_horizontally(css("dialog[open]"))
  })
}

table Alias | text: account.UserName {
  alex      | "Alex"
  withdrawn | "Invitation withdrawn"
  impostor  | "t0@example.com"
}

type Standing = active | invited | disabled | promoted
type Crowd = List<(Alias, Standing)> where 2 <= it.size <= 4

test "whatever testers are called, each row has its own address, and removes just that tester" (
  crowd: Crowd,
  choice: u8,
) with test_tabs {
  set_time_limit(3m)
  play(() => {
    scene = opened()
    for i, (alias, standing) in crowd {
      login = "t{i}"
      if standing == :invited {
        scene.producer.send(Server.people.invite(alias.text, "{login}@example.com", :tester))
        scene.producer.send(Server.panel.add(scene.id, [id_of(scene.producer, login)]))
        continue
      }

      seat_named(scene, login, alias.text)
      if standing == :promoted { give_role(login, :producer) }
      if standing == :disabled {
        scene.producer.send(Server.people.set_disabled(id_of(scene.producer, login), true))
      }
    }

    tab = open_panel(scene.producer, scene)
    addresses = List.filled_by(crowd.size, i => "t{i}@example.com")
    expect tab.texts(css(address_cells)).sorted() == addresses

    // The removal is made from among all the rows, by the one that shows this address.
    at = Int(choice) % crowd.size
    (name, before) = (crowd[at].0.text, testers(scene))
    row = tab.texts(css(address_cells)).find(addresses[at]) else panic("it's listed")
    expect tab.texts(css("tbody b"))[row] == name
    tab.click(css("tbody tr:nth-child({row + 1}) button"))
    expect tab.has_text(css("dialog"), "{name} ({addresses[at]})")
    tab.click(css("dialog button", text: "Remove"))
    removed = id_of(scene.producer, "t{at}")
    expect testers(scene) == before.filter(tester => tester.id != removed)
  })
}
