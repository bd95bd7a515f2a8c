# Young Stock Judges

This is a web app for running a stock judging contest. Young people study pens of four numbered
animals, and rank each pen from best to worst on their phones. The official judge seals the right order
and its cuts, which say how far apart neighboring animals are. When the organizer closes a pen, a card
scores 50 points, less the cuts between each pair that it reversed. Each contestant sees their
deductions explained, and the standings update: overall, by age group and by club.

NOTES.md has the rules, and says who may do what.

## Scoring a first card
Start the server from this folder. The two settings give it an admin, who can organize contests.

    ADMIN_EMAIL=you@example.com ADMIN_PASSWORD=a-long-password stet run

You'll be both the organizer and the judge, and will play a contestant called Ann in a private window.

1. **Create a contest.** Open http://127.0.0.1:8080, and sign in with that address and password. Press
   "New contest", give it a title, a place and a date, and press "Create contest". Its entry code is at
   the top of the screen.
2. **Appoint the judge.** Under Setup, type `Admin` in "Choose a judge", pick yourself, and press
   "Appoint".
3. **Open a pen.** Under Pens, press "Add a pen". Call it `Texel ewes`, choose Sheep, and press "Add
   pen". Then press "Open pen 1".
4. **Seal its order.** Click "Texel ewes", and use the arrows to put the animals in the order 3, 1, 4, 2.
   Type cuts of `2`, `6` and `3`, and press "Seal 3-1-4-2".
5. **Enter as Ann.** Open the same address in a private window, and press "Create an account". Give
   `ann@example.com`, `Ann` and a password, and press "Join". The server has no mail relay yet, so it
   prints her code in your terminal. Type that in, and press "Join" again. Then type the entry code,
   press "Find my contest", choose an age group, and press "Enter the contest".
6. **Hand in her card.** Click "Texel ewes", leave the animals as they are, and press "Hand in 1-2-3-4".
7. **Close the pen.** Back in your own window, press "Close pen 1" and then "Close it".

Ann's screen now shows that she scored 34 out of 50, and why:

    You put 1 over 3                                                       −2
    A close call: the judge had 3 ahead by a cut of 2.

    You put 2 over 3                                                      −11
    An obvious difference: the judge had 3 ahead by cuts of 2 + 6 + 3.

    You put 2 over 4                                                       −3
    A close call: the judge had 4 ahead by a cut of 3.

    50 − 2 − 11 − 3 = 34

Press Ctrl-C to stop the server. What you did is saved in the folder data/.

## Running a real contest
The steps are the same, with a pen for each group of animals. The judge and each contestant use their
own account, and an admin can make others organizers under People. Editing a pen can change its number
to match its gate. Anyone can try the practice pen first, which needs no account.

A pen can also have spoken reasons, which the organizer starts before closing it. Contestants then speak
in turn, showing the judge their own phone, and the judge marks each of them. The marks are added to
their scores, and break ties.

Nothing stops someone from looking over a shoulder or making a second account, so organizers should
check the list of contestants. Whoever can read the server's data folder can read every secret.

## What's proved
`stet prove` shows that these statements hold for every input, taking Stet's libraries on trust. They're
about what the server works out for someone who has signed in, in a call that doesn't crash. Here a
contest's "organizers" are all of the app's organizers and admins, apart from any who has entered it,
and "contestant" leaves out anyone who has been withdrawn.

**Cards are scored correctly.** A card scores 50, less the sum of the cuts between each pair that it
reversed, and its explanation lists just those pairs. No card scores below 0, and only the judge's own
order scores 50. The claims are in share/scoring.stet.

**Secrets are kept until a pen closes.** Until then, the server reads an order, a card or a mark only
for the account that saved it. Nobody else can work one out from the replies to today's fourteen queries
about a contest. It's no secret that an order is sealed, a card is in or someone has been heard, and the
proof doesn't cover how long a reply takes. See src/access.stet and src/secrecy.stet.

**A contest is private.** Only its organizers, its judge and its contestants can open it, and all of
them can get each contestant's name, age group and club. Only its organizers get its entry code, its
list of entrants and their addresses, its spreadsheet, the lists of who is still to hand in or be heard,
and the warning that its judge is disabled. Only its judge gets the list to mark. See src/access.stet.

**Only the right person changes something, and only in time.** A card is saved only by its own
contestant, while its pen is open. Only the judge seals an order, or marks a contestant who has a card
while their pen is hearing reasons. Nobody who has done either can enter, and nor can the judge. Only
organizers change a contest, its pens or an existing entry, though one can appoint themselves as judge.
See src/rules.stet. An organizer who has entered can't disable, enable or uninvite that contest's judge
or entrants, unless they're an admin. See src/main.stet.

**What's final stays final.** A pen can't start reasons or close until its order is sealed, and one with
spoken reasons can't close until they've started. Once they have, it can't reopen, and its order, cards
and speaking numbers never change, unless the pen is removed. Nothing in a closed pen ever changes. The
places still can, if an organizer withdraws someone or corrects an entry. See src/rules.stet.

**What's allowed is accepted.** A card is always taken when the rules allow it. So are an order, a mark,
an edit of a pen, and Open, Start reasons, Close, Withdraw and Reinstate, as long as the screen was up
to date. Each does what was asked, and changes no other card, order or mark. An entry is saved as it was
sent, and never for an organizer. Each of these claims is on its own mutation.

**Numbers don't get mixed up.** No change gives two pens in a contest the same number. An edit changes no
other pen but the one that it swaps with, and changes no score or place. Pens are listed by number, and
a new pen's number is worked out as NOTES.md says. As reasons start, each card gets its own speaking
number, from 1 with no gaps, which its contestant and the judge are both sent. See src/pen_editing.stet,
src/pen_numbers.stet and src/pen_stages.stet.

**Results and standings add up.** They come only from closed pens, and list each contestant once, with
their cards' scores and their marks. Results name whoever sealed the order, and anyone else who gave a
mark. A place is one more than the number who are ahead, overall or in an age group, and those who tie
are listed in speaking order. Each club adds up its best three. See src/results.stet and
src/standings_spec.stet.

## What's checked as it runs
The server refuses a card or an order that doesn't place each animal once, and a cut or a mark that's
out of range. As a release first starts, it checks that no saved contest has a pen number twice. The
proofs rest on both of those checks. At each change, it also checks that only an organizer sets someone
else's name.

## What's only tested
- **Everything that the page shows and does is only tested.** That includes keeping the judge's secrets
  covered and out of notices, saving the order that's on the screen, pointing out a mark that wasn't
  saved, working by keyboard, and fitting a phone.
- **So are accounts, signing in and the network,** with lost replies, restarts, screens that are out of
  date, and calls that race each other. src/model.tests plays generated contests on the whole server,
  and compares it with a plain model.
- **Tests alone show that nothing else leaks,** such as the spreadsheet's link, a mutation's refusal or a
  query that's added later. src/secrecy.tests plays a contest twice with a different secret, and compares
  what other people are sent. Tests also cover what an entry code shows to someone who hasn't entered,
  and the queries that fetch accounts for addresses and for a disabled judge. One of those is People,
  which shows every account to any organizer, even one who has entered a contest.
- **The handling of typed text is only tested.** That covers whether the speaking order is alphabetical,
  which names count as one club or as namesakes, and which contest an entry code leads to.
- **The remaining jobs are only tested too.** They include setting up a contest, correcting an entry,
  giving a new pen the number that was worked out, removing a pen, the spreadsheet's cells, who is
  listed as still to hand in or be heard, and that an organizer can't rename whoever sealed an order.

## The code
The server is in src/, the page is in site/, and both use share/. To read the server, start at
state.stet, rules.stet and access.stet. Most of its other files export one feature's queries and
mutations, and have their tests beside them. The files that end in _spec.stet state the rules for the
claims, and never run. The page starts in site/src/app.stet, and AGENTS.md says how to make a change.

`stet test` runs the tests, and `stet test --scripts` also opens the built app in Chromium. The tests and
`stet run --watch` need Node 22.15 or later, and some tests need Chromium. Run `stet accept` after
changing a saved type.

The page uses Stet's look, icons, data tables, sortable list, tabs, dialogs, menus, toasts and
comboboxes. There's no part for charts, so the drawing of the cuts and the bars of who agreed are
written here. The age group filter is the look's `segmented` buttons and not tabs, since it narrows
one table.

## Putting it online
Stet's pages are experimental.

For a hosting service, run `stet release --verify --target x86_64-linux-gnu` and then `stet deploy docker`, which adds a Dockerfile and out/backup. Ship everything in out/, and give it these settings. `stet doc DEPLOY BACKUPS` has the rest. A release from before spoken reasons can't read what this one saves, so take a backup before you upgrade.
- HOST=0.0.0.0 serves other machines, and PORT is 8080 by default. HOSTS lists the names that people call it by, separated by commas, such as notes.example.com or a router's nas.lan or nas.fritz.box. The server refuses any other, apart from an address or a local name such as localhost.
- STET_BEHIND_PROXY=https says that a proxy in front of it handles TLS. With no proxy, as on a local network, set it to `none`. Passwords and cookies then travel unencrypted.
- DATA is the folder that it saves in, which has to be on a disk that lasts. After the first start, set DATA_THERE=1, so that it won't start empty if that disk is missing. Back it up with `out/backup --from FOLDER --to NEW_FOLDER`, and never with cp.
- ADMIN_EMAIL and ADMIN_PASSWORD add an admin. Use an address that's yours, since its mail can reset the password. If no admin can sign in, a new address adds another.
- SMTP is the mail relay's HOST:PORT, and SMTP_LOGIN is user:password@HOST if it needs a login. MAIL_FROM is the sender's address, and SITE_URL is where a mail's links lead.
