// Goes around each of a contest's screens.
import ../../src/contests
import ./contest_forms { WhereAndWhen }
import ./layout { Shell }

pub view ContestLayout(contest_id: Text, children: view()) at "/contests/{contest_id}" in Shell {
  live contest = await Server.contests.one(contest_id)

  <title>{@contest.details.title}</title>
  <header>
    <hgroup><h1>{@contest.details.title}</h1><WhereAndWhen contest={@contest}/></hgroup>
    if @contest.entry_code is some(code) {
      <p class="entry-code"><small>"Entry code"</small><strong>{code}</strong></p>
    }
  </header>
  children()
}
