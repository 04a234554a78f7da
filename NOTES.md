# Notes

## Open questions

The brief leaves these open. Each says what the app does today.

- **May the studio see prices before a study closes?** Yes. The brief hides them only from testers,
  so the studio watches the curves as they form. In return, nobody from the studio can join a panel.
- **Which group is a tester in at exactly a price that they named?** They reject it. Their
  "suspiciously cheap" price is too cheap, and their "out of the question" price is too expensive.
- **What does "the fewest testers reject at either end" count?** Those who find a price too cheap
  plus those who find it too expensive. That isn't always where two curves cross, which is the
  textbook's answer. Every price that ties is shown, even if that makes several ranges.
- **Can a closed study be reopened?** No, since its testers have seen each other's prices by then.
- **May a producer who is demoted to tester join a study that they've watched?** Yes. Only their
  role today counts, so they can give prices knowing the others', with their names, and the studio's
  pick. A study's own producer can even use the link that they made, and then can't run it if they're
  promoted again. The alternative is to bar them from each study that was unfinished at the demotion.
- **Should joining by a link need the producer's approval?** It doesn't. So one person can count
  twice, even from one mailbox (ann@ and ann+2@), and a producer can answer from a second account.
- **Should testers be shown results that have very few answers?** They are, even with one. So a tester
  who knows who else answered may work out whose prices are whose. A minimum would make that harder.
- **Should closing a study or removing a tester be refused if answers change while the producer is
  confirming?** It isn't, though neither can be undone. So the count in the question may be old, and
  a removal deletes prices that have only just come. Refusing would let a tester put off either one
  by changing their answers over and over.

## Rules that must always hold

### Who may see and do what

- A **visitor** sees no study. They can create an account, which makes them a tester.
- A **tester** sees only the studies whose panel they're on, and none that's still a draft. While a
  study is open they can give, change and withdraw their own prices.
- A **producer** can start studies and read all of the studio's. They can change only their own.
  They can also invite testers, see their email addresses and disable their accounts.
- An **admin** is a producer who also gives out roles, and can run any producer's study.
- Someone who is on a panel is only a tester in that study, even if they're promoted later.

### Prices

- No tester sees anyone else's prices, or anything worked out from them, until the study is closed.
- Testers are never told who gave which prices, or which price the studio has picked.
- A tester's four prices rise strictly: suspiciously cheap, a bargain, getting expensive, out of the
  question.
- At any trial price, each tester who answered is in exactly one group: too cheap, acceptable or too
  expensive.
- No price is rejected by fewer testers than one that the app calls fairest, and no price that ties
  with those is left out.
- Nobody gives prices in someone else's name, and nobody counts twice for one add-on.
- Only the prices of people who are on the panel count.

### Studies

- A study goes from draft to open to closed, and never back.
- Once a study is open, its add-ons and its currency don't change, so everyone prices the same thing.
- Until a study is closed, everyone on its panel has an account or an invitation.
- Once a study is closed, its panel and their prices never change.

## Other rules that a user would notice

- A price is from 0 to 99,999.99, in whole cents. Only currencies that have cents are offered.
- A study has up to 20 add-ons and 500 testers. It can't be opened with no add-ons.
- A tester may skip an add-on. Each add-on's results count only those who priced it.
- After the close, everyone on the panel sees the results, whether or not they answered.
- Screens follow other people's changes, except a tester's screens of a closed study.
- Removing a tester deletes their prices in that study, and only its producer can add them again.
  Disabling their account leaves their prices in place.
- Withdrawing an invitation takes that person off their panels, so it's refused while they're on one
  that only someone else may change. A closed study keeps the seat, as "Invitation withdrawn".
- A study's link works only while the study is open. Once it's turned off it never works again.
- Nobody is mailed when they're put on a panel, or when a study opens or closes.
- A study can be deleted only if it isn't closed and has no prices.
- Any producer can copy a study to a draft of their own, which has its add-ons and no panel.
- Shares of the panel are rounded to whole percents, so three may not add up to 100. One that's under
  1% or over 99% has a decimal, so 0% is always nobody and 100% is everybody.
- Escape or a click outside a dialog asks before it discards any typing. Cancel doesn't ask.
- The suggested price ends in 99 if one of the fairest prices does, and failing that in 49 or in 9.
- Text in "Try a price" that isn't a price is marked, and the page goes on showing the price from
  before that edit. Leaving the field puts that price back, with a notice unless the field was blank.
- A producer can pick any price for an add-on, and change that pick after the study has closed.
- The chart's axis leaves out prices over four times the median "out of the question" price, unless
  the suggestion is out there. They still count.
- An add-on can have one picture, of up to 5 MB. It's shown as it was sent, with any metadata in it.
