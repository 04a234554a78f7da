import test_tabs { css }
import server/scenarios { anonymous }
import ./account { joined }
import ./main { play }
import ./people { invited }

with scenarios

test "a producer starts a study, which is a draft" with test_tabs {
  play(() => {
    tab = invited("pia", :producer).0.open_tab("/")
    tab.click("New study")
    tab.type("Game", "Lantern Vale")
    tab.type("Name of the study", "Launch add-ons")
    tab.click("Start the study")
    expect tab.texts(css(".study-card h3")) == ["Launch add-ons"]
    expect tab.texts(css(".study-card .badge")) == ["Draft"]
  })
}

test "only the studio can start a study" {
  play(() => {
    creating = Server.studies.create(StudyDetails { game: "Mine", title: "Mine" })
    expect joined("ann").send(creating) fails e and e.kind is :forbidden
    expect anonymous().send(creating) fails e and e.kind is :signed_out
  })
}
