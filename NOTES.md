# Notes

## Open questions

None.

## Rules

Each subject is told once. Under **Always** are its rules that must always hold, and under **Also**
the others that a user would notice and that neither SPEC.md nor README.md gives.

### Who may see and do what

**Always**

- A **visitor** sees no study. They can create an account, which makes them a tester.
- A **tester** sees only the studies whose panel they're on, and none that's still a draft. While a
  study is open they can give, change and withdraw their own prices.
- A **producer** can start studies and read all of the studio's. They can change only their own.
  They can also invite testers, see their email addresses and disable their accounts.
- An **admin** is a producer who also gives out roles, and can run any producer's study.
- Someone who is on a panel is only a tester in that study, even if they're promoted later.
- In their study, a tester is never sent who gave which prices, another tester's address, a pick, or
  anything that depends on its segments. Until it's closed, they aren't sent anyone else's prices
  either, or anything worked out from them.

**Also**

- After the close, everyone on the panel sees the results, whether or not they answered.

### Roles and bars

**Always**

- Nobody gets a seat on a panel while they're in the studio, or after they've had the studio's view
  of that study.
- So a producer or an admin who is made a tester is **barred** from the panel of every study that's
  then a draft or open, unless they're on it. They can't join by any link, and nobody can add them.
  Someone who hasn't accepted their invitation has seen nothing, and so is barred from nothing.
- A bar never ends. It only keeps them off that panel, so they can run the study if they're promoted
  again, and can be on the panel of a study or a copy that's started later.
- A change of role never alters a panel or anyone's prices.

**Also**

- "Choose testers" leaves out anyone who is barred. A request to add several people, with one who is
  barred, adds nobody, and its refusal names that person.
- A barred person is told that they were in the studio while the study was under way, even if the
  link is an old one, the study is a draft or has closed, or they've been promoted again.

### Invitations

**Always**

- Accepting an invitation never gives a studio role on the word of an admin who has since been
  disabled or lost that role, apart from older invitations whose sender isn't known.
- So when an admin is disabled or loses that role, each unaccepted invitation whose role they were
  the last to give becomes a tester's, with the same link, in the same step. Restoring the admin
  doesn't undo that.

**Also**

- An admin gives an invitation its role by sending it, by sending it again, or by changing the role.
- Withdrawing an invitation takes that person off their panels. A closed study keeps the seat, as
  "Invitation withdrawn", with no address.

### Studies and panels

**Always**

- A study goes from draft to open to closed, and never back.
- Once a study is open, its add-ons and its currency don't change, so everyone prices the same thing.
- Until a study is closed, everyone on its panel has an account or an invitation. After that, its
  panel and their prices never change.

**Also**

- A study can't be opened with no add-ons, and can be deleted only if it isn't closed and has no
  prices.
- A study's link works only while the study is open. Once it's turned off it never works again.
- The Panel shows each tester's address under their name, and its search finds either. The question
  before a removal gives both.
- Only a study's producer or an admin can bring back a tester who was removed.
- Closing a study goes ahead even if answers change during the confirmation, so the count in the
  question may be old.
- Screens follow other people's changes, except a tester's screens of a closed study.
- Escape or a click outside a dialog asks before it discards any typing. Cancel doesn't ask.

### Prices and results

**Always**

- A tester's four prices rise strictly: suspiciously cheap, a bargain, getting expensive, out of the
  question.
- Nobody gives prices in someone else's name, nobody counts twice for one add-on, and only the
  prices of people who are on the panel count.
- At any trial price, each tester who answered is in exactly one group: too cheap, acceptable or too
  expensive. They reject their own two outer prices: "suspiciously cheap" is too cheap, and "out of
  the question" is too expensive.
- Fairest means the fewest rejections in total, too cheap plus too expensive, which isn't always
  where two curves cross. Every price that ties is shown, even if that makes several ranges.
- No suggestion or share is made up from no answers.

**Also**

- A tester may skip an add-on. Each add-on's results count only those who priced it.
- A disabled tester's prices stay, and count.
- The suggested price ends in 99 if one of the fairest prices does, and failing that in 49 or in 9.
  It's called a hint until ten testers have answered.
- Shares of the panel are rounded to whole percents, so three may not add up to 100. One that's under
  1% or over 99% has a decimal, so 0% is always nobody and 100% is everybody.
- The chart's axis leaves out prices over four times the median "out of the question" price, unless
  the suggestion is out there. They still count.
- The search in "Every answer" finds a price as the table shows it ($1,234.50) or as a plain number.

### The trial price and picks

**Always**

- A study's producer or an admin can set, change and clear any add-on's pick on Results, however few
  have priced it.

**Also**

- An add-on has one pick, whichever segment is chosen. It can be any price, at any stage. The button
  says "Clear the pick" while the field holds the picked price.
- The trial price starts at the suggestion for whoever is chosen, or at the whole panel's if none of
  them priced the add-on. It starts afresh for another add-on, and when an add-on's first prices
  come or its last ones go, but not for another segment. It's never saved, so the page gives no
  warning when one goes.
- Text in "Try a price" that isn't a price is marked, and the page goes on showing the price from
  before that edit. Leaving the field puts that price back, with a notice unless the field was blank.
- If nobody on the panel priced an add-on, only those who may pick have the field. It starts at the
  pick, or else blank. While it holds no price "Pick" is disabled, and leaving it then makes it
  blank.
- On the chart, a tap or a sideways drag by a finger or a pen chooses the trial price. A touch that
  scrolls the page, or that's interrupted, leaves it as it was.

### Segments

**Always**

- A study's producer or an admin changes its segments, at any stage, even after the close. The rest
  of the studio can only read them.
- Each tester on a panel is in one segment or in "No segment", where everyone starts unless they're
  copied with the panel. Someone who leaves the panel leaves their segment, and a deleted segment's
  testers are in "No segment".
- So every answer counts in exactly one of those, and at any trial price they add up to the whole
  panel, in each of the three groups.
- No change to segments alters a panel, anyone's prices, a pick or the whole panel's figures.

**Also**

- Segments are in the order added. A name has 1 to 40 characters once the spaces around it are
  dropped, and differs from the others, "Whole panel" and "No segment", ignoring case.
- Deleting a segment asks first. It goes ahead even if testers are moved into it meanwhile.
- Ticked testers move together. If the segment has gone, or one of them has left the panel, nobody
  moves, and the page says why. The rest stay ticked, so they can then be moved.
- A paste's entries are between commas, semicolons, spaces or line breaks, and repeats don't count.
  It moves everyone on the panel whose address is there, in any case, to a segment or to "No
  segment", and seats nobody. Each entry that didn't match is listed once. One that's too long is
  refused whole.
- The studio's results are for "Whole panel", a segment or "No segment", as if its testers were the
  whole panel. The choice survives a reload and a change of add-on. If the chosen segment is
  deleted, they're the whole panel's.
- "Compare segments" has a row for each of those, whichever is chosen. It, the choice, and the
  "Segment" column of "Every answer" and its CSV are there only if the study has a segment.
- In the CSV, a segment's name that a spreadsheet would change, such as 3-4, has a ' before it.

### Copies

**Always**

- Whoever has the studio's view of a study can copy it, at any stage, with or without its panel. The
  copy is another study: a draft that they run, with no prices.
- Everyone on a new copy's panel is on the original's, and is in the segment of the same name, or in
  "No segment" in both. A promoted tester is left out and named.
- Copying changes nothing in the original. Afterwards, changing one study's panel, segments or
  prices doesn't change the other's.

**Also**

- A copy has the study's details, add-ons and segments, with no picks and its link off. It's made in
  one step, so one that fails leaves no draft.
- "Copy with its panel" seats the testers, including invitees, as of the time of the copy. It leaves
  out anyone whose account is disabled, who is now in the studio, or whose invitation has been
  withdrawn, and gives the first of those reasons that applies. The last has no name to show.
- The copy's Panel then says how many were copied and who was left out, or that there were no
  testers to copy. That stays until it's dismissed or the page is left, as by a reload or another of
  the study's tabs, and doesn't come back.
