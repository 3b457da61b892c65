// What most scenes start from, and the helpers that several files of them share.
import calls { Edit, Seen }
import codec
import csv
import server/scenarios { TestClient }
import ../share/plan { Plan }
import ../share/trouble { Severity }
import ./account { signed_in }
import ./board { SectionView }
import ./follow_up { Rechecked }
import ./logbook
import ./news { SeenSpot }
import ./patrol
import ./people { id_of, invited }
import ./photos
import ./planning
import ./profile { Profile }
import ./sections { Details }
import ./sightings { Filed }
import ./spot_board { SpotView }

// `mill` and `sluice` are the ids of the dike's two sections.
pub data Crew { officer: TestClient, ann: TestClient, bo: TestClient, mill: Text, sluice: Text }

// Mill is 0 to 1,000 m, and Sluice is 1,000 to 1,600 m. Ann and Bo are volunteers.
pub fn gather_crew() -> Crew {
  officer = signed_in("admin")
  mill = officer.send(Server.sections.add(Details { name: "Mill", from: 0, to: 1_000 }))
  sluice = officer.send(Server.sections.add(Details { name: "Sluice", from: 1_000, to: 1_600 }))
  Crew { officer, ann: invited("ann").0, bo: invited("bo").0, mill, sluice }
}

pub fn Crew.id(self, name: Str) -> Text { id_of(@officer, name) }

// ## What the crew does

pub fn Crew.set_plan(self, changed: Plan) {
  _ = @officer.send(
    Server.planning.update(Edit.of(@officer.send(Server.planning.current()), changed))
  )
}

pub fn Crew.release(self, section_id: Str) {
  hold = @section(section_id).holder?.hold else panic("it isn't held")
  @officer.send(Server.patrol.release(Seen.of(hold)))
}

pub fn Crew.remove_section(self, id: Str) {
  listed =
    @officer.send(Server.sections.list()).first_where(it => it.id == id) else panic("no section")
  @officer.send(Server.sections.remove(Seen.of(listed)))
}

pub fn report_leak(
  reporter: TestClient,
  position: Int,
  severity: Severity,
  minutes_ago: Int = 0,
) -> Filed {
  reporter.send(Server.sightings.report(position, :leak, severity, "", minutes_ago: minutes_ago))
}

// A spot as someone sees it who has just opened its screen.
pub fn as_now(crew: Crew, number: Int) -> Seen<SeenSpot> {
  Seen.of(crew.bo.send(Server.spot_board.one(number)).seen)
}

// This and the next are of spot 1.
pub fn Crew.recheck(self, by: TestClient, found: Severity, minutes_ago: Int = 0) -> Rechecked {
  by.send(Server.follow_up.recheck(as_now(self, 1), found, "", minutes_ago: minutes_ago))
}

pub fn Crew.close_spot(self) {
  @officer.send(Server.follow_up.close(as_now(self, 1), :fixed, ""))
}

// A picture of one pixel.
pub const png = codec.from_base64(
  "iVBORw0KGgoAAAANSUhEUgAAAAEAAAABCAYAAAAfFcSJAAAADUlEQVR42mNk+M9QDwADhgGAWjR9awAAAABJRU5ErkJggg=="
) else []

pub fn adding_photo(spot_number: Int, bytes: [u8] = png) -> calls.ExportCall<()> {
  photo = calls.Upload<15_000_000> {
    client_file_name: "leak.png",
    client_content_type: "image/png",
    bytes,
  }

  Server.photos.add(spot_number, photo)
}

pub fn renaming(person: TestClient, name: Str) -> calls.ExportCall<Profile> {
  was = person.send(Server.profile.mine())
  Server.profile.update(Edit.of(was, Profile { ..was, name }))
}

// ## What the server then says

pub fn Crew.section(self, id: Str) -> SectionView {
  @officer.send(Server.board.dike()).sections.first_where(it => it.id == id)
    else panic("no section")
}

// The open spots, with the most urgent first. Bo asks, since some scenes end the others' sessions.
pub fn Crew.spots(self) -> List<SpotView> { @bo.send(Server.board.dike()).spots }

// The same spots, as in "1: serious, worsening, due 10:30".
pub fn Crew.ratings(self) -> List<Text> {
  @spots().map(it => {
    mark = if it.is_worsening { ", worsening" } else { "" }
    "{it.number}: {it.severity.name}{mark}, due {clock_time(it.due)}"
  })
}

pub fn log_size(reader: TestClient) -> Int { reader.send(Server.logbook.latest()).total }

// The entries that the log has gained since it had the size `since`, oldest first, as in "patrol,
// Duty officer for bo: Gave Mill to bo". A walk or a sighting ends as in "(seen 09:10, saved
// 10:10)".
pub fn logged(reader: TestClient, since: Int = 0, by: Text? = none) -> List<Text> {
  lines = reader.send(Server.logbook.latest()).lines.reversed()
  lines[since..].filter(line => by is none or line.author == by).map(line => {
    whom = line.acted_for.map(name => " for {name}") else ""
    times = line.seen_at.map(at => " (seen {clock_time(at)}, saved {clock_time(line.at)})") else ""
    "{line.topic.name}, {line.author}{whom}: {line.text}{times}"
  })
}

// The cells of each row of the log's download, below its headings.
pub fn Crew.downloaded(self) -> List<List<Text>> {
  csv.rows(@officer.get("/log.csv").body, ',')[1..]
}

// As in "09:30", in UTC. A scene starts just after 09:00.
pub fn clock_time(at: Moment) -> Text { "{at}"[11..16] }
