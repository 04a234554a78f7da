// The example in README.md, press for press. If one changes, change the other.
import test_tabs { css, open_tab }
import server/scenarios
import ../share/prices { Opinion }
import ./main { play }
import ./testing/accounts { join_by_form, sign_in_by_form }
import ./testing/tabs { group_sizes }

test "the example gives the figures that it shows" with scenarios, test_tabs {
  play(() => {
    tab = open_tab("/")
    sign_in_by_form(tab, "admin", "a-password")
    tab.click("New study")
    tab.type("Game", "Lantern Vale")
    tab.type("Name of the study", "Launch")
    tab.click("Start the study")
    tab.click("Describe an add-on")
    tab.type("Name", "Caves")
    for button in ["Add to the study", "Open to the panel", "Open it", "Panel", "Make a link"] {
      tab.click(button)
    }

    link = tab.value("The link")
    path = link[(link.find_bytes("/join/") else panic("it's a link to join"))..]
    private = open_tab("/", browser: "private")
    for (name, prices) in [("ann", [1, 2, 5, 8]), ("bo", [3, 4, 6, 10])] {
      private.visit(path)
      join_by_form(private, name)
      private.click("Take part")
      for i, opinion in Opinion.all { private.type(opinion.label, "{prices[i]}") }
      for button in ["Save prices for Caves", "Account", "Sign out"] { private.click(button) }
    }

    tab.click("Results")
    expect tab.texts(css(".headline h2, .headline p")) == [
      "Caves: fairest at $3.01–$7.99",
      "Rejected by 0 of 2 testers, and no price does better. We suggest $5.99. With so few answers, take it as a hint.",
    ]

    tab.type("Try a price", "9")
    expect group_sizes(tab) == ["0 of 2", "1 of 2", "1 of 2"]
  })
}
