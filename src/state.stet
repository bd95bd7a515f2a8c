// What the server saves. Rows are held in memory, and each change is synced to a log on disk before
// the reply is sent. rules.stet has the rules that every change has to follow.
part rules

import time
import server/members
import server/private_rows { Private }
import server/saved_state { Tx }
import server/store
import ../share/age_group { AgeGroup }
import ../share/placing { Placing }
import ../share/scoring { Mark, Official }
import ../share/species { Species }
import ./roles { Role }

// A form shows the message that follows each `where`.
pub type UserName = Text
  where not it.is_blank() and it.char_count() <= 100, "Enter a name of up to 100 characters."

pub type Venue = Text
  where not it.is_blank() and it.char_count() <= 100, "Enter a place of up to 100 characters."

pub type Title = Text
  where not it.is_blank() and it.char_count() <= 100, "Enter a title of up to 100 characters."

pub type Club = Text where it.char_count() <= 60, "Keep the club's name to 60 characters."

pub data Contest {
  title: Title,
  venue: Venue,
  date: time.Date,
  entry_code: Text,
  judge_id: Text? = none,
}

pub data ContestIndexes { entry_code: store.Index<Text> }

pub ContestIndexes is store.Indexes<Text, Contest> {
  fn add_keys(edit self, _id: Text, contest: Contest) { @entry_code.add_unique(contest.entry_code) }
}

pub data Entry { age_group: AgeGroup, club: Club, is_withdrawn: Bool = false }

pub type Advice = Text where it.char_count() <= 500, "Keep this to 500 characters."

pub type PenStatus = waiting | open | hearing | closed

pub data Pen {
  number: Int,
  title: Title,
  species: Species,
  advice: Advice,
  status: PenStatus = :waiting,
  has_spoken_reasons: Bool = false,
} where status is not :hearing or has_spoken_reasons

pub type Reasons = Text where it.char_count() <= 2_000, "Keep your reasons to 2,000 characters."

pub data Seal { official: Official, reasons: Reasons }

pub data Card { placing: Placing }

pub type State {
  // By user id. Show these to others. Email addresses are only for organizers.
  pub names: store.Table<Text, UserName> = store.Table(),
  // by id
  pub contests: store.Table<Text, Contest, store.InMemory, ContestIndexes> = store.Table(),
  pub entries: store.Table<(Text, Text), Entry> = store.Table(),  // by contest and user
  pub pens: store.Table<(Text, Text), Pen> = store.Table(),       // by contest and id

  // By contest and pen. Each is owned by the judge who sealed it.
  pub seals: store.Table<(Text, Text), Private<Seal>> = store.Table(),

  // Whoever has sealed an order or given a mark, by contest and user, with when they last did. They
  // know the answers, so this keeps them from entering even after another judge has taken over.
  pub insiders: store.Table<(Text, Text), Moment> = store.Table(),

  // By contest, pen and contestant. Each is owned by its contestant.
  pub cards: store.Table<(Text, Text, Text), Private<Card>> = store.Table(),

  // By contest and pen, once its reasons have started. Each has the ids of those who had a card in,
  // with speaking number 1 first.
  pub speaking_orders: store.Table<(Text, Text), List<Text>> = store.Table(),

  // By contest, pen and contestant. Each is owned by the judge who gave it.
  pub marks: store.Table<(Text, Text, Text), Private<Mark>> = store.Table(),
}

// `insiders` is saved under the name that earlier releases gave it.
pub State is store.Tables { insiders as "sealers" }

pub const database = saved_state.Database<State>.new()

// Users sign in with an email address that they've shown is theirs. Their session is in a cookie.
pub const store_options: saved_state.Options = saved_state.Options {
  members: members.Options {
    token_transport: :cookie,
    names: :confirmed_emails,
    top_role: Role.admin.rank(),  // so that an admin who leaves can be removed by another
  },
}

// Those who have entered a contest and haven't been withdrawn, by user id.
pub fn State.contestants(self, contest_id: Str) -> List<(Text, Entry)> {
  claim every (user_id, entry) in result {
    @entries.row((contest_id, user_id)) == entry and not entry.is_withdrawn
  }

  claim every id: Text {
    if @entries.row((contest_id, id))?.is_withdrawn == false { result.any(found => found.0 == id) }
  }

  claim every i in 0..result.size, j in 0..i { result[j].0 < result[i].0 }

  rows = @entries.all().under(contest_id).to_list()
  prove every i in 0..rows.size, j in 0..i { rows[j].0.1 < rows[i].0.1 }
  prove every id: Text {
    if @entries.row((contest_id, id)) is some(entry) {
      rows.any(row => row.0.1 == id and row.1 == entry)
    }
  }

  rows
    .filter(((_, entry)) => not entry.is_withdrawn)
    .map((((_, user_id), entry)) => (user_id, entry))
}

// Each with its id, in order of number.
pub fn State.pens_in(self, contest_id: Str) -> List<(Text, Pen)> {
  claim every (pen_id, pen) in result { @pens.row((contest_id, pen_id)) == pen }
  claim every id: Text {
    result.any(found => found.0 == id) == (@pens.row((contest_id, id)) is not none)
  }

  claim result.all_distinct(found => found.0)
  claim every i in 0..result.size, j in 0..i { result[j].1.number <= result[i].1.number }

  by_id = @pens.all().under(contest_id).to_list().map((((_, pen_id), pen)) => (pen_id, pen))
  by_id.sorted_by(((_, pen)) => pen.number)
}
