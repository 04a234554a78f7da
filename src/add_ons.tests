import test_tabs { BrowserTab, css }
import server/scenarios { wait }
import ./main { play }
import ./testing/scenes { drafted }
import ./testing/tabs { open_study }

with scenarios

test "a producer describes, edits, reorders and removes add-ons" with test_tabs {
  play(() => {
    scene = drafted()
    tab = open_study(scene.producer, scene)
    tab.click("Describe an add-on")
    tab.type("Name", " ")
    tab.click("Add to the study")
    expect tab.is_visible("Enter a name of up to 80 characters.")
    tab.type("Name", "Fox")
    tab.type("Kind", "character")
    tab.click("Add to the study")
    expect tab.texts(css(".pitch small")) == ["Chapter", "Costume set", "Character"]

    tab.click("Edit Fox")
    tab.type("What players get", "A fox who finds secrets.")
    tab.click("Save")
    expect tab.is_visible("A fox who finds secrets.")

    tab.press_in("Move Fox", "space")
    tab.press("up")
    tab.press("space")
    wait(1s)
    tab.reload()
    expect tab.texts(css(".pitch h3")) == ["Caves", "Fox", "Cloaks"]

    tab.click("Remove Caves")
    tab.click("Remove")
    expect tab.texts(css(".pitch h3")) == ["Fox", "Cloaks"]
  })
}

test "a stray click beside the dialog doesn't lose a description" with test_tabs {
  play(() => {
    scene = drafted()
    tab = open_study(scene.producer, scene)
    tab.click("Describe an add-on")
    tab.type("What players get", "A fox who finds secrets.")
    click_beside_dialog(tab)
    expect tab.screen().contains("A fox who finds secrets.")
  })
}

type FormInDialog = new_add_on | edit_add_on | new_study | edit_study

// Opens it from a draft's screen, and returns the label of a field in it.
fn FormInDialog.open(self, tab: BrowserTab) -> Text {
  buttons: List<Text> = match self {
    :new_add_on => ["Describe an add-on"]
    :edit_add_on => ["Edit Caves"]
    :new_study => ["Studies", "New study"]
    :edit_study => ["More", "Edit details"]
  }

  for button in buttons { tab.click(button) }
  if self is :new_add_on | :edit_add_on { "What players get" } else { "A note for your testers" }
}

test "however a dialog is dismissed, it asks first just if something has been typed"
    with test_tabs {
  set_time_limit(2m)
  play(() => {
    scene = drafted()
    (form, is_by_key) = (FormInDialog.all[each(0..4)], each(true, false))
    untouched = open_study(scene.producer, scene)
    _ = form.open(untouched)
    dismiss(untouched, is_by_key)
    expect untouched.count(css("dialog")) == 0

    tab = open_study(scene.producer, scene)
    field = form.open(tab)
    tab.type(field, "Some careful words.")
    dismiss(tab, is_by_key)
    tab.click("Keep editing")
    expect tab.value(field) == "Some careful words."
    dismiss(tab, is_by_key)
    tab.click("Discard it")
    expect tab.count(css("dialog")) == 0
  })
}

fn dismiss(tab: BrowserTab, is_by_key: Bool) {
  if is_by_key { tab.press("escape") } else { click_beside_dialog(tab) }
}

fn click_beside_dialog(tab: BrowserTab) {
  tab.point_at(css("dialog"), -30.0, -30.0)
  tab.pointer_down()
  tab.pointer_up()
}

test "a screen that's behind can't overwrite or remove an edited add-on" {
  play(() => {
    scene = drafted()
    seen = scene.summary().add_ons[0]
    renaming = Server.add_ons.update(scene.id, seen.id, Edit.of(seen.details, AddOnDetails {
      name: "Mines",
    }))

    late =
      Server.add_ons.update(scene.id, seen.id, Edit.of(seen.details, AddOnDetails { name: "Pits" }))
    _ = scene.producer.send(renaming)
    expect scene.producer.send(late) fails e and e.code == "changed_elsewhere"
    expect scene.producer.send(Server.add_ons.remove(scene.id, Seen.of(seen))) fails e
      and e.code == "changed_elsewhere"
    expect scene.summary().add_ons[0].details.name == "Mines"
  })
}

test "a study has at most twenty add-ons" {
  play(() => {
    scene = drafted()
    adding = Server.add_ons.add(scene.id, AddOnDetails { name: "More" })
    for _ in 2..20 { _ = scene.producer.send(adding) }
    expect scene.producer.send(adding) fails e and e.message.contains("up to 20 add-ons")
  })
}
