# Reviews

## Independent review, 2027-01-09
I read all of the code and its claims, and tried these in scenes, in Chromium or on the built server.
They went as they should:
- 500 contestants and 12 pens, with cards sent 32 at a time and then a kill. Every total matched one
  worked out separately, and the standings took 8 ms to read.
- Cuts that are blank, 0, 2.5, 51 or words, reasons that are too long, and dates from year 1 to 20277.
- A card that's delayed or repeated until after a newer one, and a correction from a forgotten tab.
- Formulas, commas and line breaks in the spreadsheet, paging then choosing an age group, ranking by
  keyboard and by dragging, and joining with an address that has been invited.

I found no way to see an order or a card early, to get a late card in, or to get a wrong deduction.

### Bugs
All four have since been fixed.

1. **A contestant who is made an organizer can lock out a rival or the judge.** Ann and Bo enter, an
   admin makes Ann an organizer, and she disables Bo and the judge. She should be refused, since
   NOTES.md says that she "stays just a contestant" there. Both were signed out, and Bo's card was
   refused.
2. **Teammates who type the same club are scored as different clubs.** Three enter as `St Mary's`,
   `St Mary’s` (as an iPhone types it) and `St  Mary's`, and each scores 34. That should be one club
   with 102. The standings had three clubs that read alike, with 34 each.
3. **Withdrawing a judge's invitation leaves a judge with no name.** The organizer invites a judge at
   a mistyped address, appoints them, and withdraws the invitation. The contest should ask for a
   judge, since no pen can close without one. It said "Judged by" and "is judging this contest."
4. **One long name pushes everyone's scores off a phone's screen.** A contestant's name has a word
   of 35 letters, and the screen is 360 pixels wide. The name should wrap. The totals in the
   standings, and the cards and scores in a pen's results, were all out of sight to the right.

### For the owner to decide
I tried each of these. They could hurt someone, but an owner could fairly want them.

The owner has since decided them all, and NOTES.md has the rules. Results now name the sealer,
organizers are warned of a disabled judge, and the list of contestants has addresses. The rest stand.
- **A contestant who is made an admin can still disable a rival.** The fix for bug 1 leaves admins
  out, since they could make a second account an organizer anyway.
- **An organizer can replace the judge's order without it showing.** They appoint themselves, seal
  another order, and appoint the judge again. The results then say "Judged by" the real judge. Should
  a pen's results name whoever sealed it?
- **An order that hasn't been handed in or sealed is lost** on a reload, and goes back to 1-2-3-4.
  Keeping it would leave a secret on a phone that may be shared.
- **"Every card is in" can be out of date.** If someone enters while the organizer is confirming a
  Close, it still goes through, and they score 0. Stopping for each change would interrupt the
  organizer as the last cards arrive.
- **A disabled judge is still shown as judging,** though they can't sign in to seal an order.
- **Nothing stops a second account, or a rival's name on it.** The list of contestants has no email
  addresses, so an organizer can't tell two of the same name apart there.

## Second independent review, 2027-01-09
This one follows spoken reasons, covered marks and changing a pen's number. I read the server, the
page and their claims, and tried these in scenes, in Chromium or on the built server. They went as
they should:
- 300 contestants and 10 pens, five with reasons. Cards came 16 at a time while four callers swapped
  numbers, and then the server was killed. No number was ever doubled, and the spreadsheet's card
  scores, totals and places matched ones worked out separately. A 1,000th pen was refused.
- A swap during another organizer's Close, Remove, Start reasons or edit, also with their tab hidden or
  a save of their own held up. An edit that's canceled, reloaded or left by Back.
- Marks and pen numbers such as `4,5`, `1e1`, `040`, `４１` and one of 23 digits. A mark, an order or a card
  that's changed while it's still being sent, a mark with no signal, and a restart while ranking.
- An upgrade from the last release with tabs open. An old Edit form asked for a reload and saved
  nothing, and an old card was handed in.
- Renaming or removing a judge by way of an invitation, and a contestant signing in on the judge's phone.

I found no way to be sent an order, a card or a mark early, to get a late card in, or to get a wrong
score or place.

### Bugs
Both have since been fixed.

1. **A notice puts a covered mark, or the judge's secret reasons, on the screen that speakers stand
   beside.** I saw both of these in Chromium at 360 pixels.
   - Tups is hearing reasons. Jude types 41 for Ann, and searches for Bo before pressing Save. Jude
     then finds Ann again, and saves 41. That number should be nowhere on the screen, since the marks
     stay covered until the judge asks to see them (README.md, and the ticket's case 7). A notice said
     `You had typed: “41”` beside Bo's row. It was still there 45 seconds after the mark was saved,
     while Ann's row said just "Marked". Searching for Bo while Ann's mark can't be sent does the same.
   - Jude presses "Correct it" on a sealed order, changes a cut to 4, and types the reasons "3 wins
     easily over 1, then 4, and 2 is last." Olive starts reasons before Jude seals again. Jude should
     be told that the correction was lost, with the cuts and reasons still covered, since speakers are
     about to come up and mustn't learn them (rules 1 and 15). A notice quoted the cut and that whole
     sentence over the list of speakers, and stayed there as Jude changed screens and gave marks.
2. **A name that starts with an accented letter is listed after Z.** Bo, Éilis and Zoe tie. They should
   be in that order, since README.md says that a pen's results and those who tie are alphabetical, and
   that's how their speaking numbers go. The rosette and the standings read Bo, Zoe, Éilis. A pen's
   results and the spreadsheet also put Éilis, Øyvind and Łukasz after Zoe. No place is wrong. There's
   a smaller slip in the speaking numbers, where `Mary  Zed`, typed with two spaces, speaks before
   `Mary Abel`.

### For the owner to decide
I tried each of these. They could hurt someone, but an owner could fairly want them.
- **A closed pen keeps a wrong number for good.** If it closed as pen 2 and another pen is at gate 2,
  that one can never match its gate. The owner has since decided that this stands.
- **A swap doesn't mention cards that are already in.** The form says only "Ewes will become pen 2.",
  and each contestant's list still says "Your card is in". Anyone who went by the gates beforehand has
  a card for the wrong animals, and nobody is prompted to check.
- **A mark that's typed in the wrong row is hard to notice, and can't be taken away.** Ann has 41, and
  Jude saves 20 in her row by mistake. Nothing asks first, and the row says "Marked" before and after.
  If the row is Bo's, who hasn't spoken, he's told "You've been heard", and Close says that everyone
  has been.
- **A mark can be read while it's typed,** and stays in its field if saving it fails.
- **Two more confirmations can be out of date,** like the Close that was decided above. Start reasons
  goes through on "Every card is in" after a late entry. Close goes through on "Everyone with a card
  has been heard" after someone unheard is reinstated, who then gets no marks.

## Third independent review, 2027-01-09
The code is as the second review left it, and its two bugs aren't fixed. I read the server and the
page, and tried what the other reviews hadn't, on the built server and in Chromium with a mouse, keys
and touch. These went as they should:
- 300 simulated phones following live, half of them on the standings, while each handed in a card. No
  card took over 20 ms, and every phone had the Close in about a second. Nine tabs in one browser kept up.
- Signing out and going Back, signing out with no signal, and a session that ends while the judge types.
- Replacing the entry code just after demoting or disabling an organizer, admins demoting each other at
  once, and one contest's pen asked for through another contest.
- A mail relay that's down or refuses some addresses, a reload while joining, and ADMIN_EMAIL set to a
  member's address.
- Plain HTTP by a local name, far time zones, dark mode, double taps, and open standings as twelve pens
  closed out of order.
- A second server on the same data, which is refused, and a log that's cut short, which is reported.

I couldn't try `out/backup`, since `stet deploy` needs a tool that wasn't installed. I found no way to
be sent a secret early, to get a late card in, or to get a wrong score for the order that was saved.

### Bugs
All four have since been fixed.

1. **Seal and Hand in can save a different order from the list on the screen.** On a laptop, Jude types
   cuts of 2, 6 and 3, clicks the dots beside animal 3, and presses the up key twice. The list now reads
   Best 3, Second 1, Third 2, Last 4. Jude clicks Seal. That should seal 3-1-2-4, or else stop and say
   that the move isn't finished. It sealed 1-2-3-4, said "Your order is sealed", and covered it. Ann's
   3-1-2-4 then scored 36 and not 50, which can't be corrected once the pen has closed. A contestant who
   does the same hands in 1-2-3-4. The button and the cuts' labels do still show the old order, but
   nothing in sight says that Space or Enter has to be pressed first.
2. **The judge's form comes back filled in, but with its order reset.** On a phone, Jude types cuts of 2,
   6 and 3, drags animal 3 to the top, types some reasons, taps "All pens", and goes Back. NOTES.md lets
   the order be lost, but then the form shouldn't look finished, since those cuts were for other pairs.
   The cuts and reasons were back under 1-2-3-4, with no warning, and one tap sealed that. Ann's 3-1-2-4
   again scored 36. If Jude returns by the pen's link, the page even says "What you had typed here has
   been put back."
3. **The second review's first bug has another way in.** Jude arranges 3-1-2-4 with the arrow buttons,
   types the cuts and "3 wins easily over 1.", taps "All pens", and goes Back. Jude enters it all again
   and seals it, and Olive starts reasons. The cuts and reasons should now be covered. A notice still
   quoted all three cuts and that sentence over the list of speakers. One also quotes the reasons beside
   a covered order if Jude leaves a correction by "All pens" and goes Back.
4. **A pasted entry code can be refused for its spaces or its hyphen.** The right code has a no-break
   space after it, or one in place of its hyphen, or a non-breaking hyphen, as text from a mail or a
   document may. It should be accepted, since NOTES.md says that spaces and the hyphen don't matter. The
   answer was "No contest has that entry code." An en dash gets the same. Typing it again works.

### For the owner to decide
Each of these could hurt someone, but an owner could fairly want it.
- **A judge who enters by mistake can never judge that contest.** Until they're appointed, their first
  screen offers "Enter a contest". If they use it, Appoint is refused even once they're withdrawn, and
  they need a second account.
- **No name can be corrected once its owner has joined,** by them or by an organizer. So a slip or a rude
  name stays in the results and the spreadsheet, and the first admin is always "Admin". A name can also
  be invisible, or have a character that makes its explanation read backwards ("1 revo 2 tup oB").
- **Namesakes who look the same aren't always told apart.** One joins as `Sam Lee`, and one with the
  space that a phone's keyboard adds after it. "Still to hand in" shows Sam Lee twice, with no addresses.
- **"None" is a club.** Two contestants who typed `None` and `none` were placed 3rd as a team.
- **Inviting someone again can take away their role.** There's no button to resend a link, and the form
  starts at "member". An admin who used it again for an invited organizer made her a member, unwarned.
- **An order that the judge has uncovered stays uncovered as reasons start,** under the list of speakers.
- **An unsent order is also lost by looking at another screen,** and not only by a reload. A contestant
  who taps "All pens" and goes Back finds 1-2-3-4, with no word of it.
