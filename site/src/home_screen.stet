// The first screen lists the contests that this person has a part in.
import icons { Icon }
import ../../src/account
import ../../src/contests { Summary }
import ./contest_forms { NewContestDialog, WhereAndWhen }
import ./enter_screen { CodeForm }
import ./layout { Empty, Shell }

view HomeScreen() at "/" in Shell {
  live listed = await Server.contests.list()
  live is_organizer = await Server.account.is_organizer()
  var is_adding = false

  <title>"Contests"</title>
  <header>
    <h1>"Contests"</h1>
    if @is_organizer {
      <button class="primary" on.click={@is_adding = true}>
        <Icon name={icons.plus}/>"New contest"
      </button>
    }
  </header>
  if @listed.is_empty() {
    <Empty icon={icons.award} title="No contests yet">
      if @is_organizer {
        "Create one, add its pens, and give your contestants the entry code."
      } else {
        "Ask the organizer for the entry code. If you're judging, the contest will appear here once you've been appointed."
      }
    </Empty>
  }
  <ul class="contests tiles">
    for contest in @listed { <ContestTile contest={contest}/> }
  </ul>
  if not @is_organizer { <CodeForm/> }
  if @is_adding { <NewContestDialog on.close={@is_adding = false}/> }
}

view ContestTile(contest: Summary) {
  <li class="card tile">
    <h2><a href="/contests/{contest.id}">{contest.details.title}</a></h2>
    <WhereAndWhen contest={contest}/>
  </li>
}
