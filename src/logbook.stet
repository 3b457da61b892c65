// The log, as the crew reads it.
import csv
import error
import fields
import server/backend { User }
import server/http
import server/sheets
import ../share/trouble { Severity }
import ./access
import ./records { Entry, Topic }
import ./state { database, State }

pub data Line {
  key id: Text,
  at: Moment,
  seen_at: Moment?,  // Only a walk, a report or a recheck has one.
  author: Text,
  acted_for: Text?,
  topic: Topic,
  text: Text,
  spot_number: Int?,
  severity: Severity?,
  note: Text,
  has_photo: Bool,
}

pub Line is fields.Fields

// `total` counts the older lines too.
pub data Latest { lines: List<Line>, total: Int }

// A screen's share of the log is limited, since it's sent again whenever anyone does anything.
pub const most_shown = 1_000

export query latest(user: User, db: State) -> Latest {
  Latest { lines: lines(access.newest_entries(db, user, most_shown)), total: db.log.size() }
}

// The whole log as a spreadsheet, oldest first. It's sent a batch at a time, however long it is.
pub fn download(user: User, edit out: http.Stream) {
  head = http.bytes(200, sheets.content_type, []).as_attachment("dike-patrol-log.csv")
  out.send_with(head, body => {
    body.add("\u{feff}")  // Excel needs this mark to read the text as UTF-8.
    var sheet = csv.Writer.for_people(','), last_id: Text? = none
    sheet.write_row([
      "Time (UTC)", "Who", "Topic", "Spot", "What", "Severity", "Note", "Seen (UTC)", "For",
    ])
    loop {
      batch = lines_after(user, last_id)
      for line in batch { sheet.write_row(cells_of(line)) }
      body.add(sheet.take_text())
      last_id = (batch.last() else return).id
    }
  })
}

fn lines_after(user: User, id: Text?) -> List<Line> {
  entries = access.entries_after(database.state(), user, id, most_shown) catch _ {
    fail error.forbidden("A duty officer has to let you in first.")
  }

  lines(entries)
}

fn cells_of(line: Line) -> List<Text> {
  number = line.spot_number.map(it => "{it}") else ""
  severity = line.severity?.name else ""
  seen = line.seen_at.map(it => "{it}") else ""
  [
    "{line.at}",
    line.author,
    line.topic.name,
    number,
    line.text,
    severity,
    line.note,
    seen,
    line.acted_for else "",
  ]
}

pub fn lines(entries: [(Text, Entry)]) -> List<Line> {
  // The log only grows, so a request that held all of it, or of a spot's, would fail in the end.
  proved require entries.size <= most_shown

  entries.map(((id, entry)) => Line {
    id,
    at: entry.at,
    seen_at: if entry.is_walk() or entry.is_sighting() { some(entry.seen_at()) } else { none },
    author: entry.author,
    acted_for: entry.acted_for?.name,
    topic: entry.topic,
    text: entry.text,
    spot_number: entry.spot_number,
    severity: entry.severity,
    note: entry.note,
    has_photo: entry.photo is not none,
  })
}
