import test_tabs { css }
import server/scenarios
import ./crew { Crew, gather_crew }
import ./logbook
import ./main { play }
import ./patrol

with scenarios, test_tabs

// Each of the log's latest entries, oldest first.
fn Crew.logged(self, count: Int) -> List<Text> {
  lines = @officer.send(Server.logbook.latest()).lines[..count].reversed()
  lines.map(it => "{it.topic.name}, {it.author}, for {it.acted_for else "-"}: {it.text}")
}

test "a holder checks in, and an officer does for each other holder, on either screen" {
  play(() => {
    crew = gather_crew()
    crew.ann.send(Server.patrol.claim_section(crew.mill))
    crew.officer.send(Server.patrol.claim_section(crew.sluice))
    screen = each("/", "/sections/{crew.mill}")
    crew.ann.open_tab(screen).click("I'm OK")
    office = crew.officer.open_tab(screen)
    expect office.count(css("button", text: "Heard from")) == 1
    office.click("Heard from ann in Mill")
    expect crew.logged(2)
      == ["patrol, ann, for -: Checked in: I'm OK", "patrol, Duty officer, for ann: Heard from ann"]

    bo = crew.bo.open_tab(screen)
    expect not bo.screen().contains("I'm OK") and not bo.screen().contains("Heard from")
    expect crew.bo.send(Server.silence.check_in(for_id: crew.id("ann"))) fails e
      and e.message == "Only a duty officer can act for someone else."
  })
}

test "someone who holds two sections has one button on the dike's screen" {
  play(() => {
    crew = gather_crew()
    for id in [crew.mill, crew.sluice] { crew.ann.send(Server.patrol.claim_section(id)) }
    expect crew.ann.open_tab("/").count(css("button", text: "I'm OK")) == 1
  })
}
