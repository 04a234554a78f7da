# Reviews

## 2027-01-08, at 01f2d93

One small bug was found. Nothing gave a wrong figure, lost saved data or unsealed a price.

### Bugs

1. **Trying a price and then choosing another add-on warns of unsaved text.** It's minor, but it
   comes in the ordinary use of Results.
   - **Input:** in Chromium, open Results for a study whose add-ons Caves and Cloaks both have
     prices. Type 2.99 in "Try a price", don't pick it, and click the Cloaks card.
   - **Right answer:** Cloaks' results, with no warning. A trial price isn't meant to be saved, and
     NOTES.md has each add-on start at its own suggestion.
   - **What it did:** it showed them under the notice "This page has changed, and your text may not
     have been saved. You had typed: “2.99”". That was still there 20 seconds later, and came back
     the next time. A tester gets it too, in a closed study, where they have nothing to save. It
     doesn't come after a pick, a press on a store price, or a change of segment or tab.

### For the owner to decide

Each of these was seen. README.md or NOTES.md names the first six, at least in part.

1. **A second account gets round the seal and the bars.** Bo, a tester who had been made an admin,
   was refused his open study's results. He invited another address of his own as a producer, read
   everyone's prices and names there, and then changed his own. A barred former producer and a
   tester who was already seated each joined by the link with a new account.
2. **A promoted tester reads their own panel in a copy.** Ann was made a producer, and was refused
   her study's Panel. After "Copy with its panel", she read the other testers' names and segments in
   the copy. NOTES.md asks about this, but its "themselves included" didn't hold. Promoted before
   the copy, she's left out of it, and promoted after, she can't read its Panel.
3. **A small panel isn't anonymous.** With two answers, each tester sees the other's exact prices
   after the close. The questionnaire says only that they're shown without the name.
4. **Testers get a picture's metadata, and its file's name too,** which NOTES.md doesn't mention.
   A tester was sent the name caves-4.99.png and a comment in it that gave the planned price.
5. **Removing a tester deletes prices for good,** even those that came while the question was open.
6. **A copy doesn't keep removals, and ties up invitations.** Someone who was removed from the
   original joined the copy by its link. After Quin copied a panel with Pia's invitee on it, Pia
   couldn't withdraw the invitation, and the refusal doesn't say which study is in the way.
7. **A search on the Panel clears the ticks.** Search for Ann and tick her, then search for Bo and
   tick him, and "Move to…" moves only Bo. The table and the toast do count 1. Ticks last through
   paging and sorting, so a producer may expect them to last here.
8. **Two testers with one name look alike on the Panel,** which shows no addresses. So the wrong one
   could be removed, along with their prices.

### What was tried

All of it was on the built server, by direct calls and in Chromium.

- **Arithmetic on the page:** 60 random panels with ties and wild prices. The drawn curves, the
  fairest ranges and the suggestion agreed with a plain count of every cent.
- **Prices:** equal, negative, too large and too precise ones, and 11 spellings in 5 locales.
  Editing, canceling, reloading, and a change from another device during an edit.
- **Accounts:** inviting a taken address or a higher rank, signing up while invited, a tester's
  address as ADMIN_EMAIL, 2,600 accounts, and a demotion or disabling with the results on screen.
- **Copies:** a repeated request, a double click, a copy of a copy, typing left in the original, the
  report through a restart, and a 5 MB picture after its original was deleted. Three people made
  200 copies of a full panel until the server was killed. Each was there afterwards, with all 500.
- **Segments and tables:** odd names in the filter and the CSV, a rename under a filter, ticks across
  pages, and rows that move while a dialog is open.
- **Size:** 506 people raced for 500 seats, and those who got one priced 20 add-ons. The page's
  groups were right, and followed a typed price within half a second. Also nine tabs at once, and
  the longest names on a phone.

Not tried: a real mail relay, backups, a proxy, other browsers, or hundreds of open pages at once.
