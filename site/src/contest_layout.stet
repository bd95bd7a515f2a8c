// Goes around each of a contest's screens.
import router
import widgets/tabs
import ../../src/contests
import ./contest_forms { WhereAndWhen }
import ./layout { Shell }

table Section | label: Str    | is_for_organizers: Bool {
  pens        | "Pens"        | false
  standings   | "Standings"   | false
  contestants | "Contestants" | true
  setup       | "Setup"       | true
}

pub view ContestLayout(contest_id: Text, children: view()) at "/contests/{contest_id}" in Shell {
  live contest = await Server.contests.one(contest_id)
  live sections = Section.all.filter(it => @contest.parts.is_organizer or not it.is_for_organizers)
  live section = Section.from_name(router.segments().get(2) else "") else Section.pens

  fn open(chosen: Section) {
    if chosen is :pens {
      router.push("/contests/{contest_id}")
    } else {
      router.push("/contests/{contest_id}/{chosen.name}")
    }
  }

  <title>{@contest.details.title}</title>
  <header>
    <hgroup><h1>{@contest.details.title}</h1><WhereAndWhen contest={@contest}/></hgroup>
    if @contest.entry_code is some(code) {
      <p class="entry-code"><small>"Entry code"</small><strong>{code}</strong></p>
    }
  </header>
  <tabs.Tabs
    id="contest"
    aria-label="Contest"
    items={@sections}
    selected={@section}
    on.select={open(value)}
  >
    view label(tab) { {tab.label} }
  </tabs.Tabs>
  <tabs.Panel id="contest" class="stack contest-panel">children()</tabs.Panel>
}
