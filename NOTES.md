# Notes

## Rules that must always hold
1. **Secrets.** Until a pen closes, its order, cuts and reasons are seen only by the judge who sealed
   them, a card only by the contestant who handed it in, and a mark only by the judge who gave it. The
   judge's own screen has them only in the form that's being filled in, or where the judge has asked to
   see them. No notice quotes one.
2. **Stages.** A pen with spoken reasons goes from open to hearing reasons to closed, and never skips or
   goes back. No pen can start reasons or close until its order is sealed.
3. **What's final.** Once reasons start, a pen's order, cards and speaking numbers never change. Once it
   has closed, nothing in it changes, including its number and its marks. It can't then be reopened or
   removed, even to put a mistake right.
4. **Cards.** Only a contestant hands in or changes their own card, and only while its pen is open. A
   late one is refused, and changes nothing. A card places each of the four animals once.
5. **Orders.** Only the contest's judge seals or corrects an order, and only while the pen is waiting or
   open.
6. **Marks.** Only the contest's judge gives a mark, only while that pen is hearing reasons, and only to
   a contestant who has a card in it and isn't withdrawn. A mark is a whole number from 0 to 50.
7. **Saving what's shown.** An order that's sealed or handed in is the one that the list showed as the
   button was pressed.
8. **Scoring.** Each reversed pair costs exactly the sum of the cuts between those two animals in the
   official order, and nothing else costs points. Handing in a card never scores less than handing in
   none.
9. **Ties.** Contestants who tie are listed in the order in which they would be given speaking numbers.
10. **Who competes.** A contest's judge doesn't compete in it, and nor does anyone who has sealed one of
    its orders or given one of its marks.
11. **Who runs a contest.** Only an organizer sets up a contest, opens or closes its pens and starts
    their reasons, and never in one that they compete in.
12. **Privacy.** A contest, with its young people's names, is seen only by organizers and by those who
    take part. Someone else's email address is only ever sent to an organizer or an admin.
13. **Who sealed it.** A closed pen's results always name the person whose order was scored, whoever has
    been appointed since.
14. **Pens' numbers.** No two pens in a contest ever have the same number, even when two organizers edit
    at once. Changing one changes nobody's score, total or place.

## Other rules

### Who may do what
| Who | May see | May do |
|-|-|-|
| A visitor | The sign-in form and the practice pen | Create an account |
| A member | The name, place and date of a contest whose entry code they have, and its clubs' names | Enter that contest |
| A contestant | Their contest's pens, their own cards and speaking numbers, whether they've been heard, every closed pen's results, and the standings | Hand in a card, and change it |
| A contest's judge | Its pens, how many cards are in, the orders that they sealed, who is to speak, the marks that they gave, results and standings | Seal an order, give a mark, and correct either |
| An organizer | Every contest, its entry code, who has handed in a card, who is still to be heard, results, standings and everyone's email address | Set up contests and pens, change a pen's number, appoint a judge, open and close pens, start reasons, download the standings, correct or withdraw an entry, and invite or disable members |
| An admin | What an organizer sees | What an organizer does, give out roles, and demote or disable any other admin |

- An organizer can't enter a contest, but can be its judge. A contestant who is made an organizer
  stays just a contestant in the contests that they had entered. Even after those are over, it takes
  another organizer to disable, enable or uninvite their fellow contestants or their judge.
- A contestant who is made an admin may disable a rival's account, or the judge's. An admin could make
  a second account an organizer anyway, so don't make someone one while they're competing.

### Contests and entries
- A contest's date is only for people to read. Nothing opens or closes by the clock.
- A contest can be deleted only while it has no pens.
- An entry code's case doesn't matter, and nor do spaces or dashes of any kind, or characters that
  can't be seen, anywhere in it. A new code ends the old one.
- A child with no email address or phone can't take part, since nobody can hand in a card for them.
- A contestant chooses their age group and club as they enter, and only an organizer can change them.
- The age groups are junior (under 14), intermediate (14 to 17) and senior (18 and over). Nobody's
  age is checked.
- Two contestants may have the same name. Contestants shows every entrant's email address, and its
  search finds them. "Still to hand in" adds one only where another entrant in that contest has exactly
  the same name, even one who is withdrawn or has handed in. A new entrant's address can take two
  seconds to appear. Results, standings and the spreadsheet have no addresses.
- A withdrawn contestant can't see the contest or enter it again. They're left out of its results, the
  judge's list and those still to be heard. Their cards, speaking numbers and marks are kept, and count
  again if an organizer reinstates them.
- Disabling someone's account doesn't withdraw them. They stay in the standings until they're
  withdrawn too.

### Pens
- Pens are listed by number, and so are the columns of the standings and the spreadsheet. A contestant's
  list has the open pens first, then those that are hearing reasons, and then the rest.
- A new pen gets one more than the highest number, or the lowest that's free if that would be over 999.
  Add is refused once all 999 numbers are in use.
- "Spoken reasons" is off for a new pen, and can change while the pen is waiting or open. Its other
  details can be edited until it closes.
- An edit can give a pen any whole number from 1 to 999. If another pen in that contest has the number,
  the two swap, and the form says so first, as in "Ewes will become pen 3." Everything else stays with
  its pen, and so do links to it. A pen that an earlier release numbered above 999 keeps that number
  until it's changed or swapped.
- An edit that's refused saves none of its fields. It's refused if the number is a closed pen's, or if
  the swap isn't the one that the form showed, as when another organizer has just taken the number.
- An Open, Start reasons, Close or Remove is stopped if the pen's number has changed since it was shown.
  A late entry doesn't stop a Close, even if the organizer was told that every card was in.
- Removing a pen throws away its cards, its sealed order and its marks, and doesn't renumber the others.

### Putting the animals in order
- An order isn't kept on the phone before it's handed in or sealed, since the phone may be shared. A
  reload loses it, and so does looking at another screen.
- An arrow button keeps the keyboard's focus as its animal moves. At the top or the bottom, pressing it
  again does nothing.
- An animal that's picked up by its dots and moved with the keys stays where it's shown at a click
  outside the list, as on Seal. Escape or Tab puts it back. The button and the cuts' labels follow the
  list during a move.

### The judge
- A cut is a whole number, and at least 1. A deduction is never capped, so the judge can't choose cuts
  that would take a card below 0.
- However the judge leaves a pen and returns, the form starts afresh, with 1-2-3-4, no cuts and no
  reasons. After an unfinished correction they find their sealed order, covered.
- If the start of reasons or a Close ends a correction, the judge is told "Your correction wasn't saved,
  and the sealed order stands." That stays until they dismiss it. After a change of judge, they're told
  only if they can still see the contest, as an organizer can.
- A contest has one judge at a time. A new judge sees that the last one sealed an order or gave a mark,
  and may replace it until it's final.
- Withdrawing a judge's invitation leaves the contest with no judge. Disabling their account doesn't,
  and their sealed orders stand.
- While the judge's account is disabled, Setup says so in place of "NAME is judging this contest." The
  list of pens warns organizers too, but only while some pen has no sealed order or is hearing
  reasons, and says which of those the judge can't do. Contestants aren't told.

### Spoken reasons
- As reasons start, each card gets a speaking number from 1, even a withdrawn contestant's. They go
  alphabetically by name.
- The judge's list says just "Marked" until they press "Show my marks", which then becomes "Cover
  them". The marks start covered each time that the screen is opened, and can be corrected while covered.
- A mark can be replaced, but not taken away. One that's typed and not saved isn't kept on the phone,
  and goes when its row leaves the screen.
- A mark that wasn't saved never looks saved. Its speaker is named under the list, after "Not saved:",
  and their row says "Not marked yet", or adds "Change not saved" if they have an earlier mark. That
  lasts until a mark is saved for them, what's in their field is deleted, or the page is reloaded.
- A pen can close before everyone has been heard, and Close says how many with a card haven't been.

### Results and standings
- A missing card scores 0, even for someone who entered after the pen closed.
- A pen with spoken reasons is worth 100, which is the card's score plus the mark. Its results show "Not
  heard" for anyone who has no mark, with or without a card.
- A closed pen's results say "Sealed by NAME", and add "who isn't this contest's current judge" if that
  account isn't the judge now, even if the judge has the same name. A result says "Marked by NAME" if
  the mark is from any account but the one that sealed the order.
- Of two equal totals, the one with more marks in all places higher. If those are equal too, they
  share the place, as in 1st, 1st, 3rd. That goes for overall places, age groups and rosettes.
- A total of 0 gets a place, but no rosette.
- A club's team is its three best-placed members, and its score is the sum of their totals. Clubs with
  equal scores are split by their teams' marks.
- Club names are one club if they differ only in case, extra spaces, straight or curly apostrophes, or
  characters that can't be seen. An organizer has to correct any other difference, such as "St." for
  "St".
- The standings, the clubs' table and the spreadsheet have a "Reasons" column, with the marks in all,
  only once a pen with spoken reasons has closed. The standings add "Not heard" to the 0 of someone who
  has no mark in any pen. Each "Pen N" column is the card's score alone. In the spreadsheet, "Pen N
  reasons" follows each such pen, and is blank for anyone who wasn't heard.
- Alphabetical order ignores case, accents, extra spaces and characters that can't be seen, and has
  Kid 9 before Kid 10. It orders those who tie on a rosette, in the standings, in a pen's results, in the
  spreadsheet and for a club's team, and also clubs that tie and the clubs offered to an entrant.
  Namesakes may be in either order, but it's the same in each of those lists. "Still to hand in" is in
  the browser's own order instead, which counts extra spaces.
