// What most scenes start from.
import calls { Edit, Seen }
import csv
import server/scenarios { TestClient }
import ../share/plan { Plan }
import ../share/trouble { Severity }
import ./account { signed_in }
import ./board { SectionView }
import ./patrol
import ./people { id_of, invited }
import ./planning
import ./sections { Details }
import ./sightings { Filed }
import ./spot_board { SpotView }

// `mill` and `sluice` are the ids of the dike's two sections.
pub data Crew { officer: TestClient, ann: TestClient, bo: TestClient, mill: Text, sluice: Text }

// Mill is 0 to 1,000 m, and Sluice is 1,000 to 1,600 m. Ann and Bo are volunteers.
pub fn gather_crew() -> Crew {
  officer = signed_in("admin")
  mill = officer.send(Server.sections.add(Details { name: "Mill", from: 0, to: 1_000 }))
  sluice = officer.send(Server.sections.add(Details { name: "Sluice", from: 1_000, to: 1_600 }))
  Crew { officer, ann: invited("ann").0, bo: invited("bo").0, mill, sluice }
}

pub fn Crew.set_plan(self, changed: Plan) {
  _ = @officer.send(
    Server.planning.update(Edit.of(@officer.send(Server.planning.current()), changed))
  )
}

pub fn Crew.id(self, name: Str) -> Text { id_of(@officer, name) }

pub fn Crew.release(self, section_id: Str) {
  hold = @section(section_id).holder?.hold else panic("it isn't held")
  @officer.send(Server.patrol.release(Seen.of(hold)))
}

pub fn Crew.remove_sluice(self) {
  @officer.send(Server.sections.remove(Seen.of(@officer.send(Server.sections.list())[1])))
}

pub fn Crew.section(self, id: Str) -> SectionView {
  @officer.send(Server.board.dike()).sections.first_where(it => it.id == id)
    else panic("no section")
}

// The open spots, with the most urgent first.
pub fn Crew.spots(self) -> List<SpotView> { @officer.send(Server.board.dike()).spots }

pub fn Crew.due_times(self) -> List<Text> {
  @spots().map(it => "{it.severity.name}, due {clock_time(it.due)}")
}

pub fn report_leak(
  reporter: TestClient,
  position: Int,
  severity: Severity,
  minutes_ago: Int = 0,
) -> Filed {
  reporter.send(Server.sightings.report(position, :leak, severity, "", minutes_ago: minutes_ago))
}

// As in "09:30", in UTC. A scene starts just after 09:00.
pub fn clock_time(at: Moment) -> Text { "{at}"[11..16] }

// The cells of each row of the log's download, below its headings.
pub fn Crew.downloaded(self) -> List<List<Text>> {
  csv.rows(@officer.get("/log.csv").body, ',')[1..]
}
