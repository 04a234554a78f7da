# Notes

## Open questions

None.

## Rules that must always hold

### Who may see and do what

- A **visitor** sees no study. They can create an account, which makes them a tester.
- A **tester** sees only the studies whose panel they're on, and none that's still a draft. While a
  study is open they can give, change and withdraw their own prices.
- A **producer** can start studies and read all of the studio's. They can change only their own.
  They can also invite testers, see their email addresses and disable their accounts.
- An **admin** is a producer who also gives out roles, and can run any producer's study.
- The studio sees prices while a study is open, so nobody in it joins a panel or is put on one.
- Someone who is on a panel is only a tester in that study, even if they're promoted later.
- No tester is sent another tester's address in a study whose panel they're on.

### Changes of role

- Nobody gets a seat on a panel after they've had the studio's view of that study.
- So a producer or an admin who is made a tester is **barred** from the panel of every study that's
  then a draft or open, unless they're on it. They can't join by any link, and nobody can add them.
- Correcting the role of someone who hasn't accepted their invitation bars them from nothing.
- A bar never ends. It only keeps them off that panel, so they can run the study if they're promoted
  again, and can be on the panel of a study or a copy that's started later.
- A change of role never alters a panel or anyone's prices.
- Accepting an invitation never gives a studio role on the word of an admin who has since been
  disabled or lost that role, apart from older invitations whose sender isn't known.
- So when an admin is disabled or loses that role, each unaccepted invitation whose role they were
  the last to give becomes a tester's, in the same step. Its link still works. That bars nobody, and
  restoring the admin doesn't undo it. Accepted accounts stay as they are.

### Prices

- No tester sees anyone else's prices, or anything worked out from them, until the study is closed,
  whatever their role has become.
- Testers are never told who gave which prices, or which price the studio has picked.
- A tester's four prices rise strictly: suspiciously cheap, a bargain, getting expensive, out of the
  question.
- At any trial price, each tester who answered is in exactly one group: too cheap, acceptable or too
  expensive. They reject their own two outer prices: "suspiciously cheap" is too cheap, and "out of
  the question" is too expensive.
- Fairest means the fewest rejections in total, too cheap plus too expensive, which isn't always
  where two curves cross. Every price that ties is shown, even if that makes several ranges.
- No suggestion or share is made up from no answers.
- Whoever may pick can set, change and clear any add-on's pick on Results, however few have priced
  it.
- Nobody gives prices in someone else's name, and nobody counts twice for one add-on.
- Only the prices of people who are on the panel count.

### Studies

- A study goes from draft to open to closed, and never back. Closing is final.
- Once a study is open, its add-ons and its currency don't change, so everyone prices the same thing.
- Until a study is closed, everyone on its panel has an account or an invitation.
- Once a study is closed, its panel and their prices never change.

### Segments

- Segments are the studio's own notes. A study's producer or an admin changes them, at any stage,
  even after the close. The rest of the studio can only read them.
- Each tester on a panel is in one segment or in "No segment", where everyone starts unless they're
  copied with the panel. Someone who leaves the panel leaves their segment, and a deleted segment's
  testers are in "No segment".
- Every answer counts in exactly one segment or in "No segment". So at any trial price, those add up
  to the whole panel, in each of the three groups.
- Segments make no difference to what a tester is shown or sent about their study, before or after
  the close, even if they're promoted.
- No change to segments alters a panel, anyone's prices, a pick or the whole panel's figures.

### Copies

- Whoever has the studio's view of a study can copy it, at any stage, with or without its panel. The
  copy is a draft that they run. It's another study, which is read like any other.
- A promoted tester is left out of a copy's panel and named, and can then read the copy like the
  rest of the studio.
- Copying changes nothing in the original. Afterwards, changing one study's panel, segments or
  prices doesn't change the other's.
- A new copy has no prices. Everyone on its panel is on the original's, and is in the segment of the
  same name, or in "No segment" in both.

## Other rules that a user would notice

- A price is from 0 to 99,999.99, in whole cents. Only currencies that have cents are offered.
- A study has up to 20 add-ons and 500 testers. It can't be opened with no add-ons.
- A tester may skip an add-on. Each add-on's results count only those who priced it.
- After the close, everyone on the panel sees the results, whether or not they answered, and however
  few did. So one who knows who else answered may work out whose prices are whose.
- Screens follow other people's changes, except a tester's screens of a closed study.
- The Panel shows each tester's address under their name, and its search finds either. The question
  before a removal gives both. "Invitation withdrawn" has no address.
- Removing a tester deletes their prices in that study, and only its producer can add them again.
  Disabling their account leaves their prices in place.
- "Choose testers" leaves out anyone who is barred. A request to add several people, with one who is
  barred, adds nobody, and its refusal names that person.
- A barred person is told that they were in the studio while the study was under way, even if the
  link is an old one, the study is a draft or has closed, or they've been promoted again.
- Withdrawing an invitation takes that person off their panels, so it's refused while they're on one
  that only someone else may change. A closed study keeps the seat, as "Invitation withdrawn".
- An admin gives an invitation its role by sending it, by sending it again, or by changing the role.
- A study's link works only while the study is open. Once it's turned off it never works again.
- Joining by a link needs no approval, so one person can join twice with two addresses.
- Closing a study and removing a tester go ahead even if answers change during the confirmation. So
  the count in the question may be old, and a removal deletes prices that have only just come.
- Nobody is mailed when they're put on a panel, or when a study opens or closes.
- A study can be deleted only if it isn't closed and has no prices.
- A copy has the study's details, add-ons and segments, with no picks and its link off. "Copy to a
  new draft" gives it no panel.
- "Copy with its panel" also seats the testers, including invitees, who all join at the time of the
  copy. It's one step, so a copy that fails leaves no draft.
- It leaves out anyone whose account is disabled, who is now in the studio, or whose invitation has
  been withdrawn, and gives the first of those reasons that applies. The last has no name to show.
- The copy's Panel then says how many were copied and who was left out, or that there were no
  testers to copy. That stays until it's dismissed or the page is left, as by a reload or another of
  the study's tabs, and doesn't come back.
- Removals and bars aren't copied, so someone who was kept off the original can join the copy.
- Shares of the panel are rounded to whole percents, so three may not add up to 100. One that's under
  1% or over 99% has a decimal, so 0% is always nobody and 100% is everybody.
- Escape or a click outside a dialog asks before it discards any typing. Cancel doesn't ask.
- The suggested price ends in 99 if one of the fairest prices does, and failing that in 49 or in 9.
- Text in "Try a price" that isn't a price is marked, and the page goes on showing the price from
  before that edit. Leaving the field puts that price back, with a notice unless the field was blank.
- A trial price is never saved, so the page gives no warning when one goes.
- On the chart, a tap or a sideways drag chooses the trial price. A touch that scrolls the page, or
  that's interrupted, leaves it as it was. A pen is like a finger.
- The search in "Every answer" finds a price as the table shows it ($1,234.50) or as a plain number.
- A producer can pick any price for an add-on, even in a draft, and change that pick after the study
  has closed. The button says "Clear the pick" while the field holds the picked price.
- If nobody on the panel priced an add-on, only those who may pick have the field. It starts at the
  pick, or else blank. While it holds no price "Pick" is disabled, and leaving it then makes it
  blank. The trial price starts afresh when an add-on's first prices come, or its last ones go.
- The chart's axis leaves out prices over four times the median "out of the question" price, unless
  the suggestion is out there. They still count.
- An add-on can have one picture, of up to 5 MB. It's shown as it was sent, with any metadata in it.
- A study has up to 8 segments, in the order added. A name has 1 to 40 characters once the spaces
  around it are dropped, and differs from the others, "Whole panel" and "No segment", ignoring case.
- Deleting a segment asks first. It goes ahead even if testers are moved into it meanwhile.
- Ticked testers move together. If the segment has gone, or one of them has left the panel, nobody
  moves, and the page says why. The rest stay ticked, so they can then be moved.
- A paste has up to 2,000 different entries, between commas, semicolons, spaces or line breaks, and a
  longer one is refused whole. Repeats don't count. It moves everyone on the panel whose address is
  there, in any case, to a segment or to "No segment", and seats nobody. Each entry that didn't
  match is listed once.
- The studio's results are for "Whole panel", a segment or "No segment", as if its testers were the
  whole panel. The choice survives a reload and a change of add-on, and changing it keeps the trial
  price. If the chosen segment is deleted, they're the whole panel's. An add-on still has one pick.
- An add-on's trial price starts at the suggestion for whoever is chosen, or at the whole panel's if
  none of them priced it.
- "Compare segments" has a row for each segment, "No segment" and the whole panel, whichever is
  chosen. It, the choice, and the "Segment" column of "Every answer" and its CSV are there only if
  the study has a segment.
- In the CSV, a segment's name that a spreadsheet would change, such as 3-4, has a ' before it.
