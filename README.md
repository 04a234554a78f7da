# What Feels Like Fair

A price feedback tool for one game studio. A producer describes planned add-ons, and a panel of testers names four prices for each: suspiciously cheap, a bargain, getting expensive and out of the question. The app draws those as curves, finds the prices that the fewest testers reject, and shows how the panel divides at any price that you try.

    ADMIN_EMAIL=you@example.com ADMIN_PASSWORD=a-long-password stet run --watch

That needs Node 22.15 or later. Open http://127.0.0.1:8081, and then:

1. Sign in as that admin. You can run studies yourself, or make someone a producer under People.
2. Start a study, describe its add-ons, and open it.
3. Under Panel, choose testers or share a link. Anyone can create a tester's account, with a code that's mailed to them. `stet run` prints the mail.
4. Watch the results come in, and try prices on the chart. Close the study to show them to the panel.
5. To compare parts of the panel, such as payers and the rest, add segments under Panel. Tick testers or paste their addresses to sort them, and then choose a segment under Results.
6. To ask the same testers again, choose "Copy with its panel" in the study's menu. They keep their segments, and start with no prices.

NOTES.md has the rules, and what was decided where SPEC.md is silent.

## What's proved

`stet prove` shows these for every input. "The studio" means producers and admins. A tester who is promoted to either role is still only a tester in each study whose panel they're on.

**The arithmetic**

- At any trial price, each tester is in exactly one group, and the three groups add up to all who answered. Nobody is said to reject a price from their own "bargain" to their own "getting expensive".
- No price is rejected by fewer testers than those that are called fairest, and none that ties is left out. The suggested price is one of them, and somebody accepts it. It ends in 99 if any of them does, and failing that in 49 or in 9.
- Each of the four curves counts exactly the testers who hold that opinion of a price. As the price rises, the two cheap curves never rise and the two expensive ones never fall. "A bargain" is never below "suspiciously cheap", nor "getting expensive" below "out of the question". The points that the chart is drawn from are true counts, and miss no step in a curve.

**Which prices count**

- While a study is open, a tester's prices are saved as they were sent, and can be withdrawn, unless they've just changed them on another screen. They can read them back, even after the close. Giving or withdrawing prices touches no other answer.
- A tester can read their own prices once the study opens, and the others' once it closes and no sooner. The studio can read everyone's, and a stranger none. What they read is exactly what's saved, and the server's code has no other way to look at it.
- An add-on's count, its fairest prices and its list of answers come from every answer that the panel has saved for it, each once, and from no others. That's so for the whole panel whatever its segments are. The studio's results have the pick that's saved for it.

**Segments**

- The studio gets the results of the segment that it asks for, or of "No segment", and they come from just those testers' answers. If there's no such segment, it gets the whole panel's.
- Whichever is chosen, the comparison has a row for each segment, for "No segment" and for the whole panel, each with just its own testers' prices and their fairest prices. At any trial price, the other rows add up to the whole panel's in each of the three groups.
- Adding, renaming or deleting a segment, moving testers or pasting addresses alters no study, panel, prices or pick.
- A move takes all of its testers and nobody else. It's refused if the caller doesn't run the study, the segment has gone or one of them isn't on the panel, and for no other reason. Then nobody moves. A paste that's refused moves nobody too.
- Deleting a segment puts its testers in "No segment", and moves nobody else.

**Copies**

- Anyone in the studio can make either kind of copy, and no tester can. It's a new draft that they run, with its link off.
- Copying changes no other study, nor its panel or segments, and saves no prices or picks. "Copy to a new draft" seats nobody.
- "Copy with its panel" seats everyone on the original's panel who has an account or an invitation, isn't disabled and isn't in the studio, and nobody else. They join at the time of the copy, each in the segment of the same name, or in "No segment" in both.
- Its report lists exactly those who were left out. They and the number copied add up to the original's panel. Their names and reasons are only tested.

**What a tester is told**

- The results never tell a tester who gave which prices. If the other testers swapped their prices around, that tester would be sent exactly the same results.
- Until the close, asking for the results gets the same refusal whatever the others have said. At any stage, the others' prices make no difference to a tester's list of studies, a study's summary, its panel, a link's preview, or reading, giving or withdrawing their own prices. That includes refusals.
- If a tester is promoted, that still holds for each study whose panel they're on, including its entry in their list and its place there.
- The studio's picked prices and its segments make no difference to any of those, or to a tester's results, whichever segment they ask for.
- The list of a panel, which has its testers' addresses, goes only to someone in the studio who isn't on that panel. Each address in it is that tester's own. That a tester's other replies about their study have no address is only tested.
- A tester who tries to change their study's segments, or to copy it with its panel, is refused, in the same way whatever segments there are, even if they've been promoted.

**Who may do what**

- One permission check decides who may read a study, see its results or its panel, change it, pick its prices, change its segments or answer it. It allows exactly what NOTES.md says. That the calls for a draft, a picture or the panel ask it the right question is only tested.
- Nobody joins by a link without its code, or while it's turned off.
- Nobody who is in the studio joins a panel or is put on one.
- Removing a tester shuts them out of the study's link, and touches nobody else's seat or prices. That no later call lets them use the link again isn't proved.
- When an admin makes a producer or an admin a tester, they're barred from each draft or open study whose panel they aren't on, and so can never join it. That's every unfinished study that they could watch. Giving any other role, or correcting an invitee's, bars nobody. Either way, the call alters no panel and no prices.
- No call to the server can break these rules, which are also checked at every save:
  - Testers give only their own prices, for an add-on of an open study whose panel they're on. Taking someone off a panel takes their prices too.
  - Only its producer or an admin changes a study, its panel, its segments or its picked prices, except that a tester who hasn't been removed may join while its link is on.
  - Only someone on a panel is in one of its study's segments. Whoever leaves the panel leaves their segment, and nobody is left in one that's deleted.
  - Nobody gets a seat on a panel that they're barred from, and a bar lasts as long as its study.
  - A study goes from draft to open to closed, and isn't deleted while it has prices. Once it's open, its add-ons and currency are fixed. Once it's closed, its panel and their prices are fixed too.

### Where the proofs stop

- They take it that sign-in found the right person, and that Stet's store works as it says. They don't cover a call that panics, or how long a reply takes.
- The proofs about a panel's list are of `panel.shown_to`. That `panel.get` gives it the saved data and accounts is only tested.
- They end at the server's reply and at the arithmetic. The page that puts those together is only tested.
- The proofs of what a tester is told cover only the calls that are named above, so a new call needs its own in src/privacy.stet. They don't cover pictures, which testers get with their file names and metadata.
- They don't stop a tester from working things out. If only two people priced an add-on, each sees the other's prices after the close.
- A promoted tester reads the studio's other studies as any producer does, including a copy of their study, if they aren't on its panel. That shows them its segments' names, and, if it was copied with its panel, the other testers, their addresses and their segments. Like any producer, they see everyone's address under People too. If they're taken off their own panel, they see all of that study too.
- A copy starts with no prices, and only the testers who were copied, provided that its id has never been used. The proofs assume that.
- The rules are about accounts, and not people. Someone with a second email address can join by a link twice, or get round a bar. If that matters, choose the panel by hand. A tester who is made an admin can give a second account a producer's role, and read sealed prices there.
- The rules for saved data cover each new change, and not what an earlier version of the app saved.

That a tester's four prices rise strictly is part of their type, and is checked on every call. Some rules are only checked at every save: that only the studio sets someone else's name, that a study doesn't wait for a tester whose account has gone, that no other call demotes someone without barring them, or alters a panel or prices along with a role, and that whoever gives an invitation a studio role is saved with it. Every save by an admin also checks that each such invitation's giver is still an admin, and isn't disabled.

## What's only tested

`stet test --scripts` covers the rest, mostly by opening the real page against the real server as several people.

- All that the page shows, including the drawing of the curves, searching the answers, the CSV, the counts in "Compare segments", and what it does when "Try a price" is given something that isn't a price.
- That no other route gives away another tester's prices, who gave which, a picked price or a segment. Scenes are played twice, with only that secret changed, and the replies are compared. Two have a promoted tester.
- That over a whole series of role changes, additions, removals, copies and restarts, a tester can have a seat just if they've never had the studio's view of that study. The series are drawn at random.
- That a disabled or demoted admin's invitations become a tester's, that their links still work, and that no others change. Series of invitations, changes of role and restarts are drawn at random for this too.
- What a barred person's refusal says, and that "Choose testers" leaves them out.
- That a study's link is sent only to those who run it, and that turning it on again gives a new one.
- Which names a segment may have, that a study has at most eight, their order, and that a copy has them in that order.
- That a copy has the original's details and add-ons, that nobody is mailed, that one which fails leaves no draft, and that later changes to one study leave the other alone.
- Which testers a paste finds, what it reports, and its limit of 2,000.
- That a picked price is saved as it was sent, and that Results lets it be set, changed and cleared at every stage, whoever has priced the add-on.
- That a touch on the chart either scrolls or chooses a price, in Chromium with touch emulated. That nothing typed on Results is called unsaved, while a tester's unsaved prices are.
- That a disabled tester's prices stay, and so still count.
- That testers with one name can be told apart, found and removed on the Panel.
- Who may manage accounts.
- That people can do the rest of what they should be able to, and what happens with a screen that's behind, a race with the close, a lost reply or a restart.
- The built server at full size. One script checks a study of 500 testers, 20 add-ons and 8 segments against a plain count of every cent, and that each segment's results, and a copy with its panel, come within a second.

Saved data can't tell who was demoted before the app had bars, so those people aren't barred from anything, and keep any seats that they have. Check the panels of studies that were under way then.

When an admin is disabled or demoted, the invitations whose role they were the last to give become a tester's. That has two limits, so look through People afterwards:

- An account that has already been accepted keeps its role, even if it's that admin's second address.
- So does an invitation from before the app saved who gave each role, since its sender isn't known. Sending it again, or changing its role, makes it yours.

## Reading the code

- share/prices.stet and share/fairest.stet have the arithmetic, which the server and the page both use.
- src/state.stet has the saved data and its rules, and src/access.stet says who may see and do what. Most other files in src/ export what the page calls.
- src/privacy.stet and src/anonymity.stet never run. They prove that a tester's replies give no secret away.
- src/results_spec.stet and src/segment_sums.stet never run either. They say what the claims about results mean, and prove that the segments add up.
- site/src/ is the page, starting at app.stet.

The page uses Stet's look, data_table, sortable, uploads, icons, dialog, toasts, tabs, menus, tooltips and combobox. The chart is drawn by hand, since there's no part for charts. Addresses are pasted into a plain text box and not into combobox's chips, since there can be 2,000 and the server matches them all at once. A copy's report is an alert on its Panel and not a toast, since it can name 500 people and has to go when the page is left.

## Putting it online
Stet's pages are experimental, and `stet doc KNOWN.pages` lists their known bugs.

For a hosting service, run `stet release --verify --target x86_64-linux-gnu` and then `stet deploy docker`, which adds a Dockerfile and out/backup. Ship everything in out/, and give it these settings. `stet doc DEPLOY BACKUPS` has the rest.
- HOST=0.0.0.0 serves other machines, and PORT is 8080 by default. HOSTS lists the names that people call it by, separated by commas, such as notes.example.com or a router's nas.lan or nas.fritz.box. The server refuses any other, apart from an address or a local name such as localhost.
- STET_BEHIND_PROXY=https says that a proxy in front of it handles TLS. With no proxy, as on a local network, set it to `none`. Passwords and cookies then travel unencrypted.
- DATA is the folder that it saves in, which has to be on a disk that lasts. After the first start, set DATA_THERE=1, so that it won't start empty if that disk is missing. Back it up with `out/backup --from FOLDER --to NEW_FOLDER`, and never with cp.
- ADMIN_EMAIL and ADMIN_PASSWORD add an admin. Use an address that's yours, since its mail can reset the password. If no admin can sign in, a new address adds another. Admins can demote or disable each other.
- SMTP is the mail relay's HOST:PORT, and SMTP_LOGIN is user:password@HOST if it needs a login. MAIL_FROM is the sender's address, and SITE_URL is where a mail's links lead.
