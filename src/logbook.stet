// The log, as the crew reads it.
import ../share/trouble { Severity }
import ./account
import ./state { Entry, State, Topic }

pub data Line {
  key id: Text,
  at: Moment,
  author: Text,
  topic: Topic,
  text: Text,
  spot_number: Int?,
  severity: Severity?,
  note: Text,
}

pub fn lines(db: State, entries: [(Text, Entry)]) -> List<Line> {
  entries.map(((id, entry)) => Line {
    id,
    at: entry.at,
    author: account.name_of(db, entry.author_id),
    topic: entry.topic,
    text: entry.text,
    spot_number: entry.spot_number,
    severity: entry.severity,
    note: entry.note,
  })
}
