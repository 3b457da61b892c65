// The server's tables. Rows are held in memory, and each change is synced to a log on disk before
// the reply is sent. What a change has to pass is in state_rules.stet.
import server/attachments
import server/backend_uploads { SavedFile }
import server/members
import server/private_rows { Private }
import server/saved_state
import server/store
import ../share/phone { Phone }
import ../share/plan { Plan }
import ../share/trouble { Severity }
import ./change_rules
import ./records { Deed, Entry, Named, Note, Section, UserName, Walk }
import ./roles { Role }
import ./row_rules
import ./source { Source }
import ./spot { Spot }

part state_rules

pub data WalkIndexes { at: store.Index<Moment> }

pub WalkIndexes is store.Indexes<Text, Walk> {
  fn add_keys(edit self, _id: Text, walk: Walk) { @at.add(walk.at) }
}

pub data SpotIndexes { open: store.Index<Int> }

pub SpotIndexes is store.Indexes<Int, Spot> {
  fn add_keys(edit self, number: Int, saved: Spot) {
    if saved.is_open() { @open.add(number) }
  }
}

pub data EntryIndexes {
  spot: store.Index<Int>,
  sighting: store.Index<(Int, Moment)>,     // by spot and seen time
  author: store.Index<(Text, Moment)>,      // by author, and when it was saved
  heard_from: store.Index<(Text, Moment)>,  // by whoever else it's word from, and its seen time
  sent: store.Index<(Text, Int)>,           // by author and send_id
}

pub EntryIndexes is store.Indexes<Text, Entry> {
  fn add_keys(edit self, _id: Text, entry: Entry) {
    @author.add((entry.author_id, entry.at))
    if entry.heard_from() is some(id) { @heard_from.add((id, entry.seen_at())) }
    if entry.send_id is some(id) { @sent.add((entry.author_id, id)) }
    if entry.spot_number is some(number) {
      @spot.add(number)
      if entry.is_sighting() { @sighting.add((number, entry.seen_at())) }
    }
  }
}

pub type State {
  // By user id. Show these to others, and not email addresses.
  pub names: store.Table<Text, UserName> = store.Table(),
  pub phones: store.Table<Text, Private<Phone>> = store.Table(),  // by user id
  pub plan: Plan = Plan {},
  pub sections: store.Table<Text, Section> = store.Table(),                         // by id
  pub walks: store.Table<Text, Walk, store.InMemory, WalkIndexes> = store.Table(),  // by id
  pub spots: store.Table<Int, Spot, store.InMemory, SpotIndexes> = store.Table(),   // by number
  pub log: store.Table<Text, Entry, store.InMemory, EntryIndexes> = store.Table(),  // by id
}

pub State is store.Tables

pub const database = saved_state.Database<State>.new()

// Users sign in with an email address that they've shown is theirs. Their session is in a cookie.
pub const store_options: saved_state.Options = saved_state.Options {
  members: members.Options {
    token_transport: :cookie,
    names: :confirmed_emails,
    top_role: Role.officer.rank(),  // so that an officer who leaves can be removed by another
  },
  files: attachments.Options { max_bytes_per_owner: 2_000_000_000 },
}

// Every entry is added this way.
pub fn State.add_to_log(
  edit self,
  edit tx: saved_state.Tx,
  deed: Deed,
  text: Str,
  spot_number: Int? = none,
  severity: Severity? = none,
  note: Note = "",
  photo: SavedFile? = none,
  source: Source = Source {},
) {
  Source { minutes_ago, for_id, send_id } = source
  other_id = if for_id == tx.user_id { none } else { for_id }
  author = @names.get(tx.user_id) else ""
  entry = Entry {
    at: tx.now,
    author_id: tx.user_id,
    author,
    topic: deed.topic(),
    text,
    spot_number,
    severity,
    note,
    photo,
    deed,
    minutes_ago,
    acted_for: other_id.map(id => Named { id, name: @names.get(id) else "" }),
    send_id,
  }

  @log.insert(tx.new_id(), entry)
}
