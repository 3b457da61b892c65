// The log, as the crew reads it.
import csv
import error
import fields
import server/backend { Request, User }
import server/http
import server/sheets
import ../share/trouble { Severity }
import ./access
import ./records { Entry, Topic }
import ./state { database, State }

pub data Line {
  key id: Text,
  at: Moment,
  author: Text,
  topic: Topic,
  text: Text,
  spot_number: Int?,
  severity: Severity?,
  note: Text,
  has_photo: Bool,
}

pub Line is fields.Fields

// `total` counts the older lines too.
pub data Latest { lines: List<Line>, total: Int }

// The screen's share of the log is limited, since it's sent again whenever anyone does anything.
const most_shown = 1_000

export query latest(user: User, db: State) -> Latest {
  Latest { lines: lines(access.newest_entries(db, user, most_shown)), total: db.log.size() }
}

// The whole log as a spreadsheet, oldest first.
pub fn download(user: User, request: Request) -> http.Response {
  database.read(request, db => {
    entries = access.newest_entries(db, user, db.log.size()) catch _ {
      fail error.forbidden("A duty officer has to let you in first.")
    }

    var sheet = csv.Writer.for_people(',')
    sheet.write_row(["Time (UTC)", "Who", "Topic", "Spot", "What", "Severity", "Note"])
    for line in reverse lines(entries) {
      number = line.spot_number.map(it => "{it}") else ""
      severity = line.severity?.name else ""
      sheet.write_row([
        "{line.at}",
        line.author,
        line.topic.name,
        number,
        line.text,
        severity,
        line.note,
      ])
    }

    sheets.download("dike-patrol-log.csv", sheet)
  })
}

pub fn lines(entries: [(Text, Entry)]) -> List<Line> {
  // The log only grows, so a request that held all of it, or of a spot's, would fail in the end.
  proved require entries.size <= most_shown

  entries.map(((id, entry)) => Line {
    id,
    at: entry.at,
    author: entry.author,
    topic: entry.topic,
    text: entry.text,
    spot_number: entry.spot_number,
    severity: entry.severity,
    note: entry.note,
    has_photo: entry.photo is not none,
  })
}
