// What the scenes share. A helper that only one file needs stays in that file, and isn't `pub`.
// The exceptions are `play`, in main.tests since it calls main, and those that share/scoring.tests
// needs too.
import calls { Edit, Seen }
import test_tabs { BrowserTab, css, open_tab }
import time
import server/scenarios {
  Checkpoint, Reply, TestClient, anonymous, as_user, becomes_true, checkpoint, last_as_reply,
}
import ../share/age_group { AgeGroup }
import ../share/joining { anyone_may_join }
import ../share/placing { Placing }
import ../share/scoring { Cuts, Mark, Official, placed, sample_official }
import ./account
import ./cards
import ./contestants
import ./contests
import ./entering { EntryDetails }
import ./marking
import ./pens { Details, Heading, NumberedDetails }
import ./people
import ./reset
import ./roles { Role }
import ./sealing { Verdict }
import ./setup
import ./state { Club, Title }

// ## Accounts
// Each person is a client, whose `name` is their login. That's the first part of their address, and
// is also what others see unless they're `called` something else.
//
// `Server.FILE.NAME(…)` makes the call that the page would. A client's `send` sends it and returns
// the result, or fails as it would on the page. `post_call` returns the whole reply.

// Returns a member who has created their own account.
pub fn joined(login: Str, called: Str? = none) -> TestClient {
  if not anyone_may_join { return invited(login, called: called) }
  since = checkpoint()
  _ = post_join(login, none, called)
  as_user(login).with_login(post_join(login, mailed_code(login, since), called))
}

pub fn post_join(login: Str, code: Text?, called: Str? = none) -> Reply {
  joining = Server.account.join(called else login, "{login}@example.com", "a-password", code)
  anonymous().post_call(joining)
}

// Returns someone whom the admin has invited, which is how they get a role.
pub fn invited(login: Str, role: Role = :member, called: Str? = none) -> TestClient {
  (admin, since) = (signed_in("admin"), checkpoint())
  admin.send(Server.people.invite(called else login, "{login}@example.com", role))
  anonymous().send(Server.reset.set_password(mailed_code(login, since), "a-password"))
  signed_in(login)
}

// The settings in `play` add an admin, who is `signed_in("admin")`.
pub fn signed_in(login: Str) -> TestClient {
  signing_in = Server.account.sign_in("{login}@example.com", "a-password")
  as_user(login).with_login(anonymous().post_call(signing_in))
}

// An account's id, which it takes an organizer to look up.
pub fn id_of(organizer: TestClient, login: Str) -> Text {
  everyone = organizer.send(Server.people.list())
  copy (everyone.first_where(it => it.email == "{login}@example.com") else panic("not listed")).id
}

// Returns the code in the newest mail to them, which starts with that or with a link that ends in
// it.
pub fn mailed_code(login: Str, since: Checkpoint) -> Text {
  to_them: Text = "MAIL {login.lower_ascii()}@example.com"
  expect becomes_true(20s, () => not since.outgoing_calls(to_them).is_empty())
  line = copy last_as_reply(since.outgoing_calls(to_them)).body.lines()[0]
  Text(line.cut('#').1 else line)
}

pub fn join_by_form(tab: BrowserTab, login: Str) {
  if not anyone_may_join {
    _ = invited(login)
    return sign_in_by_form(tab, login, "a-password")
  }

  tab.click("Create an account")
  tab.type("Email", "{login}@example.com")
  tab.type("Name", login)
  tab.type("Password", "a-password")
  since = checkpoint()
  tab.click("Join")
  tab.type("Code", mailed_code(login, since))
  tab.click("Join")
}

pub fn sign_in_by_form(tab: BrowserTab, login: Str, password: Str) {
  tab.type("Email", "{login}@example.com")
  tab.type("Password", password)
  tab.click("Sign in")
}

// ## Contests

// A contest that a scene has set up, and the organizer who runs it.
pub data Show { id: Text, code: Text, organizer: TestClient }

pub fn details(title: Title, date: Str = "2027-03-06") -> contests.Details {
  contests.Details {
    title,
    venue: "Hexham Mart",
    date: time.Date.parse(date) else panic("not a date"),
  }
}

pub fn new_show(title: Title = "Spring Show") -> Show {
  organizer = signed_in("admin")
  id = organizer.send(Server.contests.create(details(title)))
  code = organizer.send(Server.contests.one(id)).entry_code else panic("an organizer sees it")
  Show { id, code, organizer }
}

// Returns a new member who has entered.
pub fn Show.contestant(
  self,
  login: Str,
  age_group: AgeGroup = :junior,
  club: Club = "",
  called: Str? = none,
) -> TestClient {
  member = joined(login, called)
  _ = member.send(Server.entering.enter(@code, EntryDetails { age_group, club }))
  member
}

pub fn junior() -> EntryDetails { EntryDetails { age_group: :junior, club: "" } }

pub fn Show.set_withdrawn(self, contestant: TestClient, is_withdrawn: Bool) {
  user_id = id_of(@organizer, contestant.name)
  @organizer.send(Server.contestants.set_withdrawn(@id, user_id, is_withdrawn))
}

pub fn Show.appoint(self, judge: TestClient) {
  @organizer.send(Server.setup.appoint_judge(@id, id_of(@organizer, judge.name)))
}

// Returns a new member, who has been appointed as the contest's judge.
pub fn Show.appointed_judge(self, login: Str = "jude", called: Str? = none) -> TestClient {
  judge = joined(login, called)
  @appoint(judge)
  judge
}

// Returns a contest that Olive runs, who is an organizer and not an admin, and its judge, Jude.
pub fn judged_show() -> (Show, TestClient) {
  show = Show { ..new_show(), organizer: invited("olive", :organizer, called: "Olive") }
  jude = show.appointed_judge("jude", called: "Jude")
  (show, jude)
}

// The lines of the spreadsheet that the organizer downloads, without its quotes.
pub fn Show.sheet(self) -> List<Text> {
  text = @organizer.get("/contests/{@id}/standings.csv").body
  text.replace("\u{feff}", "").replace("\"", "").lines().map(line => Text(line))
}

// ## Pens

// One of a show's pens. Its methods act as the show's organizer, unless they're given someone else.
pub data ShowPen { show: Show, id: Text }

pub fn sheep(title: Title = "Texel ewes", is_spoken: Bool = false) -> Details {
  Details { title, species: :sheep, advice: "", has_spoken_reasons: is_spoken }
}

pub fn Show.added_pen(self, title: Title = "Texel ewes", is_spoken: Bool = false) -> ShowPen {
  ShowPen { show: self, id: @organizer.send(Server.pens.add(@id, sheep(title, is_spoken))) }
}

pub fn Show.opened_pen(self, title: Title = "Texel ewes", is_spoken: Bool = false) -> ShowPen {
  pen = @added_pen(title, is_spoken)
  pen.open()
  pen
}

pub fn ShowPen.address(self) -> Text { "/contests/{@show.id}/pens/{@id}" }

// What a screen that's up to date would send with a decision.
pub fn ShowPen.as_seen(self) -> Seen<Heading> {
  Seen.of(@show.organizer.send(Server.pens.one(@show.id, @id)).heading)
}

pub fn ShowPen.open(self) { @show.organizer.send(Server.pens.open(@show.id, @as_seen())) }

pub fn ShowPen.start_reasons(self) {
  @show.organizer.send(Server.pens.start_reasons(@show.id, @as_seen()))
}

pub fn ShowPen.close(self) {
  @show.organizer.send(Server.pens.close(@show.id, @as_seen()))
}

pub fn ShowPen.remove(self) {
  @show.organizer.send(Server.pens.remove(@show.id, @as_seen()))
}

// The order is 3-1-4-2, with cuts of 2, 6 and 3.
pub fn sample_verdict() -> Verdict {
  Verdict { official: sample_official(), reasons: "Soundest on her legs." }
}

pub fn ShowPen.seal(self, judge: TestClient, verdict: Verdict = sample_verdict()) {
  judge.send(Server.sealing.seal(@show.id, @id, Seen.of(none), verdict))
}

// `order` is written as 3142.
pub fn ShowPen.hand_in(self, contestant: TestClient, order: Int) {
  contestant.send(Server.cards.hand_in(@show.id, @id, placed(order)))
}

pub fn ShowPen.saved_card(self, contestant: TestClient) -> Placing? {
  contestant.send(Server.pens.one(@show.id, @id)).my_card
}

// This replaces whatever the judge's list shows.
pub fn ShowPen.mark(self, judge: TestClient, contestant: TestClient, mark: Mark) {
  contestant_id = id_of(@show.organizer, contestant.name)
  listed = judge.send(Server.marking.speakers(@show.id, @id))
  shown = listed.first_where(it => it.id == contestant_id)?.marking else :not_heard
  judge.send(Server.marking.give(@show.id, @id, contestant_id, Seen.of(shown), mark))
}

// An edit that leaves the pen's number as it is.
pub fn keeping(number: Int, was: Details, now: Details) -> Edit<NumberedDetails> {
  Edit.of(NumberedDetails { number, details: was }, NumberedDetails { number, details: now })
}

// An edit of just the pen's number.
pub fn ShowPen.renumbering(self, number: Int) -> Edit<NumberedDetails> {
  heading = @as_seen().value
  was = NumberedDetails { number: heading.number, details: heading.details }
  Edit.of(was, NumberedDetails { ..was, number })
}

pub fn ShowPen.renumber(self, number: Int, swaps_with: ShowPen? = none) {
  _ = @show.organizer.send(Server.pens.update(@show.id, @id, swaps_with?.id, @renumbering(number)))
}

// ## Starting points

// A contest, the judge whom it starts with, and the pen that a scene is about.
pub data Ring { show: Show, jude: TestClient, pen: ShowPen }

// Olive runs the contest. Its pen is open and has spoken reasons, and Jude has sealed 3-1-4-2 with
// cuts of 2, 6 and 3. Nobody has entered yet.
pub fn sealed_ring() -> Ring {
  (show, jude) = judged_show()
  pen = show.opened_pen(is_spoken: true)
  pen.seal(jude)
  Ring { show, jude, pen }
}

// The same, once Ann has entered and handed in 3-1-2-4. Returns her too.
pub fn ring_with_a_card() -> (Ring, TestClient) {
  ring = sealed_ring()
  ann = ring.show.contestant("Ann")
  ring.pen.hand_in(ann, 3124)
  (ring, ann)
}

// Pens 1 and 3 have closed, and pen 2 is still open, with a perfect card from Ann. Returns Ann, and
// pen 2.
//
//                         pen 1: 3-1-4-2, cuts 2 6 3    pen 3: 1-2-3-4, cuts 4 1 1    total
//     ann  junior  Tyne   1-2-3-4  34                   1-2-3-4  50                   84
//     bo   senior  Wear   3-1-4-2  50                   2-1-3-4  46                   96
//     cy   senior  Tyne   3-1-2-4  47                   1-2-4-3  49                   96
//     dee  junior  Tyne   3-4-1-2  44                   no card                       44
//     ed   junior  TYNE   1-3-4-2  48                   2-1-3-4  46                   94
//     flo  senior         no card                       no card                        0
pub fn play_two_pens(show: Show) -> (TestClient, ShowPen) {
  judge = show.appointed_judge()
  (first, second, third) = (show.opened_pen(), show.opened_pen(), show.opened_pen())
  first.seal(judge)
  second.seal(judge)
  official = Official { placing: placed(1234), cuts: Cuts { top: 4, middle: 1, bottom: 1 } }
  third.seal(judge, Verdict { official, reasons: "" })

  ann = show.contestant("ann", :junior, "Tyne")
  second.hand_in(ann, 3142)
  first.hand_in(show.contestant("dee", :junior, "Tyne"), 3412)
  _ = show.contestant("flo", :senior)
  for (contestant, first_card, third_card) in [
    (copy ann, 1234, 1234),
    (show.contestant("cy", :senior, "Tyne"), 3124, 1243),
    (show.contestant("bo", :senior, "Wear"), 3142, 2134),
    (show.contestant("ed", :junior, " TYNE"), 1342, 2134),
  ] {
    first.hand_in(contestant, first_card)
    third.hand_in(contestant, third_card)
  }

  third.close()
  first.close()
  (ann, second)
}

// ## Screens

// The cells in one column of a table, such as ".standings". The first column is 1.
pub fn column(tab: BrowserTab, table: Str, position: Int) -> List<Text> {
  tab.texts(css("{table} tbody tr > :nth-child({position})"))
}

// The fields of the form in which the judge seals an order, and some reasons to type there.
pub fn cut_field(number: Int) -> Text { css(".cut-fields > :nth-child({number}) input") }
pub const reasons_field = "Your reasons, shown when the pen closes (optional)"
pub const sentence = "3 wins easily over 1."

// Each screen on which the animals are put in order.
pub type Desk = card | official_order | practice

pub fn open_desk(desk: Desk) -> BrowserTab {
  match desk {
    :card => {
      show = new_show()
      show.contestant("ann").open_tab(show.opened_pen().address())
    }
    :official_order => {
      show = new_show()
      show.appointed_judge().open_tab(show.opened_pen().address())
    }
    :practice => open_tab("/practice")
  }
}

// The lines on this person's screen that say who sealed the pen's order.
pub fn ShowPen.sealed_by(self, person: TestClient) -> List<Text> {
  tab = person.open_tab(@address())
  lines = tab.texts(css("p")).filter(line => line.contains("Sealed by"))
  tab.close()
  lines
}
