import calls { Seen }
import test_tabs { css }
import server/scenarios { anonymous }
import ./account { joined }
import ./crew { Crew, gather_crew }
import ./main { play }
import ./patrol
import ./sightings
import ./walks

with scenarios

fn short_shift() -> Crew {
  crew = gather_crew()
  crew.ann.send(Server.patrol.claim_section(crew.mill))
  crew.ann.send(Server.walks.record(crew.mill, 0, 400))
  _ = crew.bo.send(Server.sightings.report(350, :crack, :serious, "=by the gate"))
  hold = crew.section(crew.mill).holder?.hold else panic("Ann holds it")
  crew.officer.send(Server.patrol.release(Seen.of(hold)))
  crew
}

test "the log says who did what, newest first, and can be searched" with test_tabs {
  play(() => {
    tab = short_shift().bo.open_tab("/log")
    expect tab.texts(css(".happening span:not(.badge)")) == [
      "Released Mill from ann",
      "Reported a crack at 350 m",
      "Walked 0–400 m of Mill",
      "Claimed Mill",
      "Set the section Sluice to 1,000–1,600 m",
      "Set the section Mill to 0–1,000 m",
    ]
    expect tab.texts(css("tbody td:nth-child(3)"))[..4] == ["Duty officer", "bo", "ann", "ann"]
    tab.type("Search", "gate")
    expect tab.count(css(".happening")) == 1
    tab.click("Spot 1")
    expect tab.address() == "/spots/1"
  })
}

test "the crew can download the whole log, oldest first, and nobody else can" {
  play(() => {
    rows = short_shift().ann.get("/log.csv").body.lines().map(row => Text(row))
    expect rows.size == 7 and rows[3].contains("Claimed Mill")
    expect rows[5].ends_with(
      `,"bo","trouble","1","Reported a crack at 350 m","serious","'=by the gate"`
    )
    expect (joined("mal").get("/log.csv").status(), anonymous().get("/log.csv").status())
      == (403, 401)
  })
}
