# Notes

## Open questions

The brief leaves these open. Each says what the app does today.

- **May the studio see prices before a study closes?** Yes. The brief hides them only from testers,
  so the studio watches the curves as they form. In return, nobody from the studio can join a panel.
- **Which group is a tester in at exactly a price that they named?** They reject it. Their
  "suspiciously cheap" price is too cheap, and their "out of the question" price is too expensive.
- **What does "the fewest testers reject at either end" count?** Those who find a price too cheap
  plus those who find it too expensive. That isn't always where two curves cross, which is the
  textbook's answer. Every price that ties is shown, even if that makes several ranges.
- **Can a closed study be reopened?** No, since its testers have seen each other's prices by then.

## Rules that must always hold

### Who may see and do what

- A **visitor** sees no study. They can create an account, which makes them a tester.
- A **tester** sees only the studies whose panel they're on, and none that's still a draft. While a
  study is open they can give, change and withdraw their own prices.
- A **producer** can start studies and read all of the studio's. They can change only their own.
- An **admin** is a producer who also gives out roles, and can run any producer's study.
- Someone who is on a panel is only a tester in that study, even if they're promoted later.

### Prices

- No tester sees anyone else's prices, or anything worked out from them, until the study is closed.
- Testers are never told who gave which prices, or which price the studio has picked.
- A tester's four prices rise strictly: suspiciously cheap, a bargain, getting expensive, out of the
  question.
- At any trial price, each tester who answered is in exactly one group: too cheap, acceptable or too
  expensive.
- No price is rejected by fewer testers than one that the app calls fairest, and no price that ties
  with those is left out.
- Nobody gives prices in someone else's name, and nobody counts twice for one add-on.
- Only the prices of people who are on the panel count.

### Studies

- A study goes from draft to open to closed, and never back.
- Once a study is open, its add-ons and its currency don't change, so everyone prices the same thing.
- Once a study is closed, its panel and their prices never change.
