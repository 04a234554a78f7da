# Reviews

## 2027-01-08, at 01f2d93

One small bug was found. Nothing gave a wrong figure, lost saved data or unsealed a price.

### Bugs

1. **Trying a price and then choosing another add-on warns of unsaved text.** It's minor, but it
   comes in the ordinary use of Results.
   - **Input:** in Chromium, open Results for a study whose add-ons Caves and Cloaks both have
     prices. Type 2.99 in "Try a price", don't pick it, and click the Cloaks card.
   - **Right answer:** Cloaks' results, with no warning. A trial price isn't meant to be saved, and
     NOTES.md has each add-on start at its own suggestion.
   - **What it did:** it showed them under the notice "This page has changed, and your text may not
     have been saved. You had typed: “2.99”". That was still there 20 seconds later, and came back
     the next time. A tester gets it too, in a closed study, where they have nothing to save. It
     doesn't come after a pick, a press on a store price, or a change of segment or tab.

### For the owner to decide

Each of these was seen. README.md or NOTES.md names the first six, at least in part.

1. **A second account gets round the seal and the bars.** Bo, a tester who had been made an admin,
   was refused his open study's results. He invited another address of his own as a producer, read
   everyone's prices and names there, and then changed his own. A barred former producer and a
   tester who was already seated each joined by the link with a new account.
2. **A promoted tester reads their own panel in a copy.** Ann was made a producer, and was refused
   her study's Panel. After "Copy with its panel", she read the other testers' names and segments in
   the copy. NOTES.md asks about this, but its "themselves included" didn't hold. Promoted before
   the copy, she's left out of it, and promoted after, she can't read its Panel.
3. **A small panel isn't anonymous.** With two answers, each tester sees the other's exact prices
   after the close. The questionnaire says only that they're shown without the name.
4. **Testers get a picture's metadata, and its file's name too,** which NOTES.md doesn't mention.
   A tester was sent the name caves-4.99.png and a comment in it that gave the planned price.
5. **Removing a tester deletes prices for good,** even those that came while the question was open.
6. **A copy doesn't keep removals, and ties up invitations.** Someone who was removed from the
   original joined the copy by its link. After Quin copied a panel with Pia's invitee on it, Pia
   couldn't withdraw the invitation, and the refusal doesn't say which study is in the way.
7. **A search on the Panel clears the ticks.** Search for Ann and tick her, then search for Bo and
   tick him, and "Move to…" moves only Bo. The table and the toast do count 1. Ticks last through
   paging and sorting, so a producer may expect them to last here.
8. **Two testers with one name look alike on the Panel,** which shows no addresses. So the wrong one
   could be removed, along with their prices.

### What was tried

All of it was on the built server, by direct calls and in Chromium.

- **Arithmetic on the page:** 60 random panels with ties and wild prices. The drawn curves, the
  fairest ranges and the suggestion agreed with a plain count of every cent.
- **Prices:** equal, negative, too large and too precise ones, and 11 spellings in 5 locales.
  Editing, canceling, reloading, and a change from another device during an edit.
- **Accounts:** inviting a taken address or a higher rank, signing up while invited, a tester's
  address as ADMIN_EMAIL, 2,600 accounts, and a demotion or disabling with the results on screen.
- **Copies:** a repeated request, a double click, a copy of a copy, typing left in the original, the
  report through a restart, and a 5 MB picture after its original was deleted. Three people made
  200 copies of a full panel until the server was killed. Each was there afterwards, with all 500.
- **Segments and tables:** odd names in the filter and the CSV, a rename under a filter, ticks across
  pages, and rows that move while a dialog is open.
- **Size:** 506 people raced for 500 seats, and those who got one priced 20 add-ons. The page's
  groups were right, and followed a typed price within half a second. Also nine tabs at once, and
  the longest names on a phone.

Not tried: a real mail relay, backups, a proxy, other browsers, or hundreds of open pages at once.

## 2027-01-08, a second review, at 6f711bc

This one looked where the first didn't, and found two small bugs, both on Results. Nothing gave a
wrong figure, lost saved data or unsealed a price. The code hasn't changed since the first review.

### Bugs

1. **On a phone, scrolling past the chart changes the trial price.** The chart is just above "Try a
   price" and the three groups, so it's in the way of anyone who scrolls down to them.
   - **Input:** in Chromium with touch emulated, at 390 by 800, open Results for Caves with the five
     answers in TICKET.md. It starts at the suggestion, $6.99. Put a finger on the chart, four
     fifths of the way across, and swipe straight up.
   - **Right answer:** the page scrolls and the price stays at $6.99, as it does for a swipe on the
     heading. Nobody chose a price.
   - **What it did:** it scrolled, and the trial price became $16.00. The groups went from 60%
     acceptable to 100% too expensive, and the button became "Pick $16.00". A typed price is
     replaced in the same way. A tester gets it too, in a closed study.
2. **A pick can't be changed or cleared once its add-on has no prices.**
   - **Input:** only Ann has priced Caves, at 1, 2, 3 and 4, and Pia picks $2.99. Ann withdraws her
     prices, or is removed. Pia closes the study, and opens Results.
   - **Right answer:** Pia can change or clear the pick. NOTES.md says "A producer can pick any
     price for an add-on, and change that pick after the study has closed", with no exception.
   - **What it did:** the card says "No prices" and "Picked $2.99", and the page has no price field,
     "Pick" or "Clear the pick". No more prices can come, so that pick stays for good. Nor can she
     pick a price for an add-on that nobody ever priced. The server accepts both by a direct call.

### For the owner to decide

Each of these was seen. README.md or NOTES.md names the second, third and fourth, at least in part.

1. **An admin's invitations outlast them.** Eve invited a second address as an admin, and was then
   disabled. The link still worked, and made that address an admin. So whoever removes an admin has
   to check People for invitations too, and it doesn't say who sent each.
2. **A slip on People bars a tester for good.** "Make producer" and "Make tester" each act on one
   click, with no question and no word about bars. After one and then the other, Hal couldn't be
   added to an open study that he had never looked at.
3. **A promoted tester can shut the rest of their panel out.** Cy, who was made a producer, disabled
   Ann while their study was open. She could no longer reach her prices.
4. **Someone who was demoted before the app had bars can still join.** Quin read the sealed prices
   and was demoted, in the version at 9a59198. After the upgrade he joined that study by its link
   and gave prices. This matters only if that version was ever in use.
5. **An invitation that's never delivered looks like any other.** When the relay refused an address,
   the call succeeded and the person was listed as invited. Only the server's log showed a failure.
6. **A copy of a study with a long name has the very same name.** With 78 characters, " (copy)" is
   left off, since a name can have only 80.

### What was tried

All of it was on the built server, by direct calls and in Chromium.

- **Mail,** through a small SMTP relay on loopback, with no TLS: refused, deferred and hanging
  addresses among good ones, a kill with mail waiting, odd addresses, and inviting someone again.
  Good mail wasn't held up, and a deferred invitation came five minutes later.
- **Many open pages:** 500 scripted testers followed a study of 20 add-ons, with four of the
  studio's pages open. None of 1,000 saves took over 30 ms, and all 500 heard of the close within
  0.2 s. When all asked for the results at once, 131 were told to try again, and the rest had them
  within 2 s.
- **Saved data:** an upgrade from before bars and segments, a second server on the same folder, and
  a folder reached by a link. With its file cut short, damaged or gone, the server refused to start.
- **A proxy's headers:** a wrong host or origin, caching of private pages, and 200 sign-ups from one
  address.
- **Accounts:** two admins demoting or disabling each other at once, a restart after the first admin
  was demoted, and a removed tester with a new link after a restart.
- **The questionnaire:** several cards filled in before any is saved, a reload, Back, a slow network,
  typing before the script comes, a session that ends, and three people on one browser.
- **Pictures:** empty, cut short, too large, SVG, HTML named .png, and opening the study or leaving
  the screen during an upload.
- **Results:** the chart by mouse, keys and touch, a filter and paging across segments, going
  offline, a pick from a screen that's behind, and testers' names that are formulas in the CSV.

Not tried: other browsers, a real phone, a real proxy, a relay with TLS or a login, and backups.
`stet release` passed, but its `--verify` and `stet deploy docker`, which writes out/backup, need
extra tools that this toolchain doesn't have.
