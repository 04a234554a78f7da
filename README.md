# What Feels Like Fair

This web app helps a game studio to price its add-ons before launch. A producer describes each add-on, and a panel of testers names four prices for it: suspiciously cheap, a bargain, getting expensive and out of the question. The app draws those as curves, finds the prices that the fewest testers reject, and shows how the panel divides at any price that you try.

Here, "the studio" means the producers, who run studies, and the admins, who also give out roles.

## An example

Start the app from this folder. It needs Stet, and Node 22.15 or later.

    ADMIN_EMAIL=you@example.com ADMIN_PASSWORD=a-long-password stet run --watch

1. Open http://127.0.0.1:8081, and sign in with that address and password.
2. Press "New study", call the game Lantern Vale and the study Launch, and press "Start the study".
3. Press "Describe an add-on", name it Caves, and press "Add to the study".
4. Press "Open to the panel" and "Open it". Under Panel, press "Make a link", and copy the link.
5. Open the link in a private window, press "Create an account", and join as Ann, with ann@example.com. The mail with her code is printed in your terminal.
6. Press "Take part", give Ann's prices from the table below, and press "Save prices". Sign out from the menu at the top, and repeat steps 5 and 6 as Bo, with bo@example.com.

| Tester | Suspiciously cheap | A bargain | Getting expensive | Out of the question |
|-|-|-|-|-|
| Ann | 1 | 2 | 5 | 8 |
| Bo | 3 | 4 | 6 | 10 |

Back in your own window, Results says:

> **Caves: fairest at $3.01–$7.99**
>
> Rejected by 0 of 2 testers, and no price does better. We suggest $5.99. With so few answers, take it as a hint.

That's because Bo rejects $3 or less, and Ann rejects $8 or more. Type 9 in "Try a price", and it's too cheap for 0 of 2, acceptable to 1 of 2 and too expensive for 1 of 2.

## Running a study

A study starts as a draft, which testers can't see. Opening it fixes its add-ons and its currency. Under Panel, share its link or choose the testers yourself. Under People you can invite them by email, and an admin can make someone a producer.

The studio sees the results as they come in, with names, and you can pick a price for each add-on there. When you close the study, the prices are final, and the panel sees the results without names or picks.

To compare parts of the panel, such as payers and the rest, add segments under Panel. Tick testers or paste their addresses to sort them, and then choose a segment on Results.

To ask again, use the study's menu. "Copy to a new draft" starts with nobody on the panel, and "Copy with its panel" brings the same testers, in their segments.

NOTES.md has the detailed rules.

## Limits

**Sizes**

- A study has up to 20 add-ons, 500 testers and 8 segments, and a paste up to 2,000 different addresses. An add-on can have one picture, of up to 5 MB.
- A price is from 0 to 99,999.99 in whole cents, so only currencies that have cents are offered.

**Secrecy**

- A small panel isn't anonymous. If only two people priced an add-on, each sees the other's prices after the close.
- Testers get a picture as it was sent, with its file name and metadata.
- The rules are about accounts, and a link needs no approval. With a second address, someone can join twice or get round a bar, so choose the panel by hand if that matters. A tester who is made an admin can make a second account a producer, and read sealed prices there.
- A promoted tester is still only a tester in their own study, but is a producer everywhere else. They see everyone's address under People, and can disable the others on their panel. They can read a copy whose panel they aren't on, with its testers and segments, and their own study too if they're taken off its panel.

**People**

- Someone who leaves the studio is barred from the unfinished studies' panels that they aren't on. So "Make producer" and then "Make tester" bars someone from those for good, with no question asked.
- An invitation that's never delivered looks like any other, and only the server's log shows it. Nobody is mailed when they're put on a panel, or when a study opens or closes.
- When an admin is disabled or demoted, the invitations that they gave a role become a tester's. An account that has already accepted keeps its role, even if it's that admin's second address, so look through People afterwards.
- Data from older versions doesn't say who gave an invitation its role, so it keeps that role until you send it again or change it. Nor does it say who was demoted before there were bars, so check the panels that were under way then.

**Panels and copies**

- Removing a tester deletes their prices in that study for good, even any that came while you were being asked.
- A search on the Panel clears the ticks.
- You can't withdraw an invitation while that person is on an unfinished panel that you don't run, and the refusal doesn't say which. So a colleague's copy can stop you.
- A copy doesn't keep removals or bars, so someone who was kept off the original can join it.
- A copy has the original's very name if that has over 73 characters, which leaves no room for " (copy)".

## What's proved

`stet prove` shows that these hold for every input.

- **The arithmetic is right.** At any trial price, each tester is in exactly one group. The fairest prices are exactly those that the fewest testers reject, and the suggestion is one of them. The points that each curve is drawn from are true counts.
- **The right prices count.** While a study is open, a tester's prices are saved as they were sent, unless their screen is behind. An add-on's results come from each answer that its panel has saved, once, and from no others.
- **Prices are sealed.** Until the close, other people's prices make no difference to what a tester is told about their study, even if they've been promoted. After it, the results would be the same if the others swapped their prices around. Picks and segments never make a difference, and nobody on a panel is sent its list of testers.
- **Segments add up.** A segment's results come from just its own testers, and the segments and "No segment" add up to the whole panel in each group. A move takes all of its testers or none. Changing segments alters no panel, prices or pick.
- **A copy leaves other studies alone.** It's a new draft with no prices. "Copy with its panel" seats everyone who has an account or an invitation, isn't disabled and isn't in the studio, each in the same segment, and reports the rest.
- **Only the right people get in.** One permission check decides who may read, change or answer a study, and it allows exactly what NOTES.md says. Nobody joins by a link without its code. Nobody gets a seat while they're in the studio or barred, and someone in the studio who is made a tester is barred from every unfinished study that they could watch.
- **No call breaks the rules for a study's saved data.** Testers give only their own prices, and only its producer or an admin changes a study, apart from joining by its link. It goes from draft to open to closed. Its add-ons and currency are fixed once it's open, and its panel and prices once it's closed.

### Where the proofs stop

- They end at the server's replies and the arithmetic, so the page that puts those together is only tested.
- They take it that sign-in found the right person, that Stet's store works as it says, and that a copy's id has never been used. They don't cover a call that panics, how long a reply takes, or what an earlier version saved.
- The proofs of what a tester is told cover only the calls in src/privacy.stet and src/anonymity.stet, which don't include pictures. They don't stop anyone from working things out, or from using a second account.
- That the calls for a draft, a picture or the panel ask the permission check the right question is only tested. So is that `panel.get` passes the saved data to the function that's proved.

A few rules are checked as the app runs, and aren't proved. Every call checks that a tester's four prices rise strictly. Every save checks that only the studio sets someone else's name, that an unfinished study's testers all have accounts, that no other call makes someone a tester without barring them, or alters a panel or prices along with a role, and that an invitation's studio role is saved with its giver. Every save by an admin checks that those givers are still admins.

## What's only tested

`stet test --scripts` covers the rest, mostly by opening the real page against the real server as several people. It plays the example above too.

- Tests read back what the page shows, including the curves, the tables and the CSV. Touch is only emulated, in Chromium.
- Scenes are played twice with one secret changed, to see that no other route gives away a price, a pick or a segment. Others look for an address or a study's link in what a tester is sent.
- Random series of role changes, copies and restarts are compared with plain models of who may have a seat, and of which invitations keep their roles.
- Tests cover who may manage accounts, segments' names and order, which testers a paste finds, saving a pick, a copy's details and add-ons, the names and reasons in its report, and that a removed tester can't use the link again.
- They also try screens that are behind, races, lost replies and restarts.
- A script runs the largest study through the built server. It checks the results against a plain count of every cent, and that each segment's results and a copy come within a second.

Nobody has tried another browser, a real phone, a real proxy, a mail relay with TLS, or the steps below for Docker and backups.

## Reading the code

- share/ has the arithmetic and the terms that the server and the page both use.
- src/state.stet has the saved data and its rules, and src/access.stet says who may see and do what. Most other files in src/ export what the page calls.
- src/privacy.stet, anonymity.stet, results_spec.stet and segment_sums.stet are only for proofs, and never run.
- src/testing/ has the scenes and helpers that the tests share.
- site/src/ is the page, starting at app.stet.

The page uses Stet's look, data_table, sortable, uploads, icons, dialog, toasts, tabs, menus, tooltips and combobox. The chart is drawn by hand, since there's no part for charts. Addresses are pasted into a plain text box and not into combobox's chips, since there can be 2,000. A copy's report is an alert and not a toast, since it can name 500 people and has to go when the page is left.

## Putting it online
Stet's pages are experimental, and `stet doc KNOWN.pages` lists their known bugs.

For a hosting service, run `stet release --verify --target x86_64-linux-gnu` and then `stet deploy docker`, which adds a Dockerfile and out/backup. Ship everything in out/, and give it these settings. `stet doc DEPLOY BACKUPS` has the rest.
- HOST=0.0.0.0 serves other machines, and PORT is 8080 by default. HOSTS lists the names that people call it by, separated by commas, such as notes.example.com or a router's nas.lan or nas.fritz.box. The server refuses any other, apart from an address or a local name such as localhost.
- STET_BEHIND_PROXY=https says that a proxy in front of it handles TLS. With no proxy, as on a local network, set it to `none`. Passwords and cookies then travel unencrypted.
- DATA is the folder that it saves in, which has to be on a disk that lasts. After the first start, set DATA_THERE=1, so that it won't start empty if that disk is missing. Back it up with `out/backup --from FOLDER --to NEW_FOLDER`, and never with cp.
- ADMIN_EMAIL and ADMIN_PASSWORD add an admin. Use an address that's yours, since its mail can reset the password. If no admin can sign in, a new address adds another. Admins can demote or disable each other.
- SMTP is the mail relay's HOST:PORT, and SMTP_LOGIN is user:password@HOST if it needs a login. MAIL_FROM is the sender's address, and SITE_URL is where a mail's links lead.
