# Notes

## Open questions
There are none.

## Rules that must always hold
1. Until a pen closes, nobody sees its official order, cuts or reasons, except the judge who sealed
   them.
2. Until a pen closes, nobody sees a card except the contestant who handed it in.
3. A card is only taken while its pen is open. A late one is refused, and changes nothing.
4. Only a contestant can hand in or change their own card, and it places each of the four animals
   once.
5. Each reversed pair costs exactly the sum of the cuts between those two animals in the official
   order. Nothing else costs points.
6. Handing in a card never scores less than handing in none.
7. Only the contest's judge can seal an order, and only before the pen closes.
8. A pen can't close until its order is sealed. Once it has closed, the pen, its order and its cards
   never change.
9. A contest's judge doesn't compete in it, and nor does anyone who has sealed one of its orders.
10. Only an organizer sets up a contest and opens or closes its pens, and never one that they
    compete in.
11. A contest, with its young people's names, is seen only by organizers and by those who take part.
12. A closed pen's results always name the person whose order was scored, whoever has been appointed
    since.
13. Someone else's email address is only ever sent to an organizer or an admin.

## Who may do what
| Who | May see | May do |
|-|-|-|
| A visitor | The sign-in form and the practice pen | Create an account |
| A member | The name, place and date of a contest whose entry code they have, and its clubs' names | Enter that contest |
| A contestant | Their contest's pens, their own cards, every closed pen's results, and the standings | Hand in a card, and change it while the pen is open |
| A contest's judge | Its pens, how many cards are in, the orders that they sealed, results and standings | Seal an order, and correct it until the pen closes |
| An organizer | Every contest, its entry code, who has handed in a card, results, standings and everyone's email address | Set up contests and pens, appoint a judge, open and close pens, download the standings, correct or withdraw an entry, and invite or disable members |
| An admin | What an organizer sees | What an organizer does, and give out roles |

## Other rules
- A pen is worth 50 points, less the deductions. A deduction is never capped, so the judge can't
  choose cuts that would take a card below 0.
- A cut is a whole number, and at least 1.
- A missing card scores 0, even for someone who entered after the pen closed.
- A late entry doesn't stop a Close that's being confirmed. That contestant scores 0 for the pen, even
  if the organizer was told that every card was in.
- Ties aren't broken. Equal totals share a place, as in 1st, 1st, 3rd.
- The judge may correct a seal until the pen closes, but sees no cards meanwhile.
- A mistake that's found after a pen has closed stands. Everyone has seen the order by then, so the pen
  can't be reopened, corrected or removed.
- An order isn't kept on the phone before it's handed in or sealed, since the phone may be shared. A
  reload loses it.
- A child with no email address or phone can't take part. Nobody can hand in a card for someone else,
  since that person would see it early.
- Two contestants may have the same name. Contestants shows every entrant's email address, and its
  search finds them. "Still to hand in" adds one only where another entrant in that contest has exactly
  the same name, even one who is withdrawn or has handed in. A new entrant's address can take two
  seconds to appear. Results, standings and the spreadsheet have no addresses.
- Pens are numbered as they're added, and removing one doesn't renumber the others.
- Removing a pen that hasn't closed throws away its cards and its sealed order.
- A contest can be deleted only while it has no pens.
- A contest's date is only for people to read. Nothing opens or closes by the clock.
- An organizer can't enter a contest, but can be its judge. A contestant who is made an organizer
  stays just a contestant in the contests that they had entered. Even after those are over, it takes
  another organizer to disable, enable or uninvite their fellow contestants or their judge.
- A contestant who is made an admin may disable a rival's account, or the judge's. An admin could make
  a second account an organizer anyway, so don't make someone one while they're competing.
- A contest has one judge at a time. A new judge can't read an order that the last one sealed, but
  can seal another in its place.
- A closed pen's results say "Sealed by NAME", and add "who isn't this contest's current judge" if that
  account isn't the judge now, even if the judge has the same name.
- Withdrawing a judge's invitation leaves the contest with no judge. Disabling their account doesn't,
  and their sealed orders stand.
- While the judge's account is disabled, Setup says so in place of "NAME is judging this contest." The
  list of pens warns organizers too, but only while some pen has no sealed order. Contestants aren't
  told.
- An entry code's case, spaces and hyphen don't matter. A new code ends the old one.
- A contestant chooses their age group and club as they enter, and only an organizer can change them.
- A withdrawn contestant can't see the contest or enter it again, and is left out of its results.
  Their cards are kept, and count again if an organizer reinstates them.
- Disabling someone's account doesn't withdraw them. They stay in the standings until they're
  withdrawn too.
- The age groups are junior (under 14), intermediate (14 to 17) and senior (18 and over). Nobody's
  age is checked.
- An arrow button keeps the keyboard's focus as its animal moves. At the top or the bottom, pressing it
  again does nothing.
- A contestant's open pens are listed first. A total of 0 gets a place, but no rosette.
- A club's score is the sum of its best three totals. Club names are one club if they differ only
  in case, extra spaces, straight or curly apostrophes, or characters that can't be seen. An organizer
  has to correct any other difference, such as "St." for "St".
