# Young Stock Judges

A web app for running a stock judging contest. Young people rank pens of four animals on their
phones, while the official judge seals the right order and its cuts. When the organizer closes a
pen, each contestant sees every deduction explained, and the standings update: overall, by age group
and by club. A pen can also have spoken reasons, which the judge marks, and those marks break ties.
There's a practice pen too, which needs no account.

## Starting it

    ADMIN_EMAIL=you@example.com ADMIN_PASSWORD=a-long-password stet run

Then open the address that it prints, and sign in with those. It starts with no settings too, but
then nobody can create a contest. Until it has a mail relay, it prints each mail, such as the code
that a new member needs. Its tests and `stet run --watch` need Node 22.15 or later, and some tests
need Chromium.

1. **The organizer** creates a contest, adds its pens, appoints a judge under Setup, and gives out
   the entry code. Editing a pen can change its number to match its gate. An admin is an organizer
   too, and can make others under People.
2. **Contestants** create an account, enter with the code, and hand in a card for each open pen.
3. **The judge** seals each pen's order, and the organizer then closes it.
4. **If a pen has spoken reasons,** the organizer starts those before closing it. Contestants speak by
   number, showing the judge their own phone, and the judge marks each from 0 to 50. The marks stay
   covered on the judge's screen until they ask to see them.

NOTES.md has the rules, and who may do what.

## What's proved
`stet prove` shows these for every input, taking Stet's libraries on trust. The proofs are about what
the server works out for someone who has signed in, in a call that doesn't crash. Signing in, the
network and what the page shows are only tested.

Here, a contest's "organizers" are all of the app's organizers and admins, whoever created it, apart
from any who has entered it. "Contestant" leaves out anyone who has been withdrawn.

- **Scoring** (share/scoring.stet). A card scores 50, less the sum of the cuts between each pair that
  it reversed. Its explanation lists just those pairs, once each, with the cuts between the two
  animals. No card scores below 0, and only the judge's own order scores 50.
- **Secrets** (src/access.stet). Until a pen closes, the server reads its order, a card or a mark only
  for the account that saved it, and just as it was saved. Keeping it covered on that person's screen
  isn't proved.
- **No indirect leaks** (src/secrecy.stet). Until a pen closes, nobody else can work out its order, a
  card or a mark from the replies to today's fourteen queries about a contest. That an order is sealed,
  a card is in or someone has been heard isn't secret. How long a reply takes isn't covered.
- **Who sees a contest** (src/access.stet). Only its organizers, its judge and its contestants can
  open it or find it in their list. All of them can get each contestant's name, age group and club,
  even before a pen closes. Only its organizers get its entry code, the list under Contestants, the
  lists of who is still to hand in or to be heard, and the spreadsheet. Only its judge gets the list to
  mark, which also shows who has a card and who has been heard. Two things are only tested: that the
  spreadsheet's link makes that check, and what an entry code shows to someone who hasn't entered.
- **Addresses and a disabled judge** (src/contestants.stet, src/setup.stet). A contest's list of email
  addresses, and the warning about its judge's account, are worked out only for its organizers. The
  two short queries that fetch the accounts for those are only tested. So is People, which shows every
  account to anyone who has an organizer's role, even one who has entered a contest.
- **Who changes what** (src/rules.stet), whichever part of this release makes the change.
  - A card is only saved while its pen is open, and only by its own contestant.
  - Only the contest's judge seals an order or gives a mark. An organizer can appoint themselves,
    and then replace an order or a mark that isn't final yet.
  - A mark is only given while its pen is hearing reasons, to a contestant who has a card in it.
  - The judge can't enter the contest, and nor can anyone who has sealed an order or given a mark in it.
  - Only a contest's organizers change it, its pens or an existing entry.
  - No change gives two pens in a contest the same number.
  - Reasons only start in an open pen whose order is sealed. From then on it can't reopen, and its
    order, its cards and its speaking numbers never change, unless the pen is removed.
  - A pen with spoken reasons can't close until they've started. It can close before everyone is heard.
  - A pen only closes with its order sealed. After that the pen, its order, its cards and its marks
    never change. The places still can, if an organizer withdraws someone or corrects an entry.
- **Accounts** (src/main.stet). An organizer who has entered a contest can't disable, enable or
  uninvite its judge or anyone else who has entered. An admin can.
- **Handing in, sealing and marking** (src/cards.stet, src/sealing.stet, src/marking.stet). A
  contestant's card is always taken while its pen is open. If the judge's screen was up to date, their
  order is always taken while its pen is waiting or open, and their mark whenever the rules allow. Each
  is saved as it was sent, changes no other card, order or mark, and isn't copied to another table.
- **Running a contest** (src/pens.stet, src/contestants.stet, src/entering.stet). An organizer's Open,
  Start reasons, Close, Withdraw and Reinstate do just that and nothing else. They're taken whenever
  the rules allow, unless the pen's number, details or stage has changed since the screen showed it.
  Removing a pen leaves none of its marks, and the rest of what Remove does is only tested. An entry is
  saved as it was sent, and never for an organizer.
- **Pens' numbers** (src/pens.stet, src/renumbering_spec.stet).
  - An organizer whose form is up to date can give a pen any number from 1 to 999, unless it or the pen
    with that number has closed. The edit is saved as it was sent.
  - A pen that had the new number gets the old one. No other pen changes, and nor does any order,
    card, speaking number or mark. So every score, total and place stays as it was.
  - The server lists pens, and the standings' columns, in order of number.
  - A new pen gets one more than the highest number, or the lowest that's free if that would be over
    999. Working that number out is proved, and that Add uses it is only tested.
- **Speaking numbers** (src/pens.stet, src/marking.stet). As reasons start, each card gets its own
  number, from 1 with no gaps. A contestant is sent theirs, and the judge's list has each contestant
  who has a number, under that number, and nobody else.
- **Ties** (src/contest_spec.stet). The server lists a pen's results, and those who share a place in the
  standings, in the order in which they would be given speaking numbers, even if they're namesakes. That
  this order is alphabetical, and that the page and the spreadsheet keep it, is only tested.
- **A pen's results** (src/results.stet, src/pens.stet). They're sent once the pen has closed, and list
  each contestant once. A contestant's total is their card's score against the sealed order, or 0 with
  no card, plus any mark. Their own list of pens has the same total. The results name whoever sealed
  the order, say whether that account is the contest's judge now, and name any other account that gave
  a mark. That an organizer can't rename or remove those accounts is only tested.
- **The standings** (src/standings_spec.stet). They list each contestant once, best first, with their
  score and any mark in each closed pen and no other, and the sum of those. A place is one more than
  the number who are ahead, overall or in that age group, so a tie skips the next place. To be ahead is
  to have a higher total, or the same total with more marks. Until a pen with spoken reasons closes,
  the cards alone decide. Each club is listed once, adds up its best three, and is placed in the same
  way. Which typed names count as one club is only tested.

## What's checked as it runs
- That a card or an order places each animal once, and that cuts and marks are in range. Their types
  refuse anything else as a call is read, and the proofs rest on that.
- That only an organizer sets someone else's name. It's a `guard_rule`, so it's checked at each change.
- That the pens which an earlier release saved have no number twice. That's checked as this release
  first starts, and the proofs about pens' numbers rest on it.

## What's only tested
- The way from a request to an export and back, correcting an entry, and the spreadsheet's cells.
  src/model.tests plays generated contests on the whole server, and compares it with a plain model.
- That nothing else gives a secret away, such as the spreadsheet, a mutation's refusal, a copy that
  another mutation makes, or a query that's added later. src/secrecy.tests plays a contest twice,
  with a different order, card or mark, and compares what the other people are sent. It does so before
  a pen opens, while it's open and while it's hearing reasons, across a change of judge, and for
  contestants who are withdrawn or made organizers.
- That each entrant is shown with their own address, who counts as a namesake, and that no other reply
  gives an address to a contestant or a judge (src/namesakes.tests, src/secrecy.tests).
- Which names are under "Still to be heard" (src/hearing.tests, src/model.tests).
- When organizers are warned that the judge's account is disabled (src/disabled_judge.tests).
- That no other export, such as one that's added later, shows a contest to a stranger.
- That the other mutations save what they're sent, that accounts work, and that a good entry code is
  accepted and leads to its own contest.
- That people and clubs are put in alphabetical order, however their names were typed
  (src/name_order.tests), and which characters an entry code ignores (src/entry_code.tests).
- That Seal, Hand in and Score take the order that's drawn, even during a move (src/moving.tests).
- That the judge's form starts afresh however they leave it (src/judge_form.tests), that no notice quotes
  a cut, a reason or a mark, and that a mark which wasn't saved doesn't look saved (src/covered.tests).
- Everything that the page shows, and what happens with lost replies, restarts, screens that are out
  of date, a card, a correction or a mark that races a closing, a card that races the start of reasons,
  an entry that races an appointment, and two organizers who take the same pen number at once.
  That includes the warning of a swap, and that the judge's marks start covered.
  src/phone.tests checks that the screens fit a phone, however long a word someone has typed, and
  src/keyboard.tests that the arrow buttons keep the focus.

Nothing stops someone from looking over a shoulder or making a second account, so organizers should
check the list of contestants. Whoever can read the server's data folder can read every secret.

## The code
- src/ is the server. Start at state.stet, rules.stet and access.stet. Most of the other files export
  one feature's queries and mutations, and have their tests beside them. The files that end in
  _spec.stet state the rules for the claims, and never run.
- site/ is the page, which starts in site/src/app.stet. share/ is used by both.
- `stet test` runs the tests, and `stet test --scripts` also opens the built app in Chromium. Run
  `stet accept` after changing a saved type.

The page uses Stet's look, icons, data tables, sortable list, tabs, dialogs, menus, toasts and
comboboxes. There's no part for charts, so the drawing of the cuts and the bars of who agreed are
written here. The age group filter is the look's `segmented` buttons and not tabs, since it narrows
one table.

## Putting it online
Stet's pages are experimental.

For a hosting service, run `stet release --verify --target x86_64-linux-gnu` and then `stet deploy docker`, which adds a Dockerfile and out/backup. Ship everything in out/, and give it these settings. `stet doc DEPLOY BACKUPS` has the rest. A release from before spoken reasons can't read what this one saves, so take a backup before you upgrade.
- HOST=0.0.0.0 serves other machines, and PORT is 8080 by default. HOSTS lists the names that people call it by, separated by commas, such as notes.example.com or a router's nas.lan or nas.fritz.box. The server refuses any other, apart from an address or a local name such as localhost.
- STET_BEHIND_PROXY=https says that a proxy in front of it handles TLS. With no proxy, as on a local network, set it to `none`. Passwords and cookies then travel unencrypted.
- DATA is the folder that it saves in, which has to be on a disk that lasts. After the first start, set DATA_THERE=1, so that it won't start empty if that disk is missing. Back it up with `out/backup --from FOLDER --to NEW_FOLDER`, and never with cp.
- ADMIN_EMAIL and ADMIN_PASSWORD add an admin. Use an address that's yours, since its mail can reset the password. If no admin can sign in, a new address adds another.
- SMTP is the mail relay's HOST:PORT, and SMTP_LOGIN is user:password@HOST if it needs a login. MAIL_FROM is the sender's address, and SITE_URL is where a mail's links lead.
