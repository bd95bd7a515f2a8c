# Reviews

## Independent review, 2027-01-09
I read all of the code and its claims, and tried these in scenes, in Chromium or on the built server.
They went as they should:
- 500 contestants and 12 pens, with cards sent 32 at a time and then a kill. Every total matched one
  worked out separately, and the standings took 8 ms to read.
- Cuts that are blank, 0, 2.5, 51 or words, reasons that are too long, and dates from year 1 to 20277.
- A card that's delayed or repeated until after a newer one, and a correction from a forgotten tab.
- Formulas, commas and line breaks in the spreadsheet, paging then choosing an age group, ranking by
  keyboard and by dragging, and joining with an address that has been invited.

I found no way to see an order or a card early, to get a late card in, or to get a wrong deduction.

### Bugs
All four have since been fixed.

1. **A contestant who is made an organizer can lock out a rival or the judge.** Ann and Bo enter, an
   admin makes Ann an organizer, and she disables Bo and the judge. She should be refused, since
   NOTES.md says that she "stays just a contestant" there. Both were signed out, and Bo's card was
   refused.
2. **Teammates who type the same club are scored as different clubs.** Three enter as `St Mary's`,
   `St Mary’s` (as an iPhone types it) and `St  Mary's`, and each scores 34. That should be one club
   with 102. The standings had three clubs that read alike, with 34 each.
3. **Withdrawing a judge's invitation leaves a judge with no name.** The organizer invites a judge at
   a mistyped address, appoints them, and withdraws the invitation. The contest should ask for a
   judge, since no pen can close without one. It said "Judged by" and "is judging this contest."
4. **One long name pushes everyone's scores off a phone's screen.** A contestant's name has a word
   of 35 letters, and the screen is 360 pixels wide. The name should wrap. The totals in the
   standings, and the cards and scores in a pen's results, were all out of sight to the right.

### For the owner to decide
I tried each of these. They could hurt someone, but an owner could fairly want them.

The owner has since decided them all, and NOTES.md has the rules. Results now name the sealer,
organizers are warned of a disabled judge, and the list of contestants has addresses. The rest stand.
- **A contestant who is made an admin can still disable a rival.** The fix for bug 1 leaves admins
  out, since they could make a second account an organizer anyway.
- **An organizer can replace the judge's order without it showing.** They appoint themselves, seal
  another order, and appoint the judge again. The results then say "Judged by" the real judge. Should
  a pen's results name whoever sealed it?
- **An order that hasn't been handed in or sealed is lost** on a reload, and goes back to 1-2-3-4.
  Keeping it would leave a secret on a phone that may be shared.
- **"Every card is in" can be out of date.** If someone enters while the organizer is confirming a
  Close, it still goes through, and they score 0. Stopping for each change would interrupt the
  organizer as the last cards arrive.
- **A disabled judge is still shown as judging,** though they can't sign in to seal an order.
- **Nothing stops a second account, or a rival's name on it.** The list of contestants has no email
  addresses, so an organizer can't tell two of the same name apart there.
