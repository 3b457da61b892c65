// On a phone, a second tap lands on whatever has moved under the finger since the first.
import test_tabs { BrowserTab, css }
import server/scenarios { TestClient, wait }
import ./crew { Crew, gather_crew }
import ./logbook
import ./main { play }
import ./patrol

with scenarios, test_tabs

fn open_phone(person: TestClient, address: Str) -> BrowserTab {
  tab = person.open_tab(address)
  tab.resize(390, 800)
  tab
}

fn tap_twice(tab: BrowserTab, target: Str, gap: Duration) {
  tab.hover(target)  // so that it's in sight
  box = tab.bounding_box(target)
  tab.tap(target)
  wait(gap)
  page = tab.bounding_box(css("html"))
  tab.finger_down(css("html"), box.x + box.width / 2.0 - page.x, box.y + box.height / 2.0 - page.y)
  tab.finger_up()
}

// The log's entries under Patrol, oldest first.
fn Crew.patrol_log(self) -> List<Text> {
  lines = @officer.send(Server.logbook.latest()).lines.reversed()
  lines.filter(it => it.topic is :patrol).map(it => it.text)
}

test "a second tap on Ann's \"Heard from\" doesn't check in Bo" {
  set_time_limit(2m)
  play(() => {
    crew = gather_crew()
    crew.ann.send(Server.patrol.claim_section(crew.mill))
    wait(1m)
    crew.bo.send(Server.patrol.claim_section(crew.sluice))
    wait(70m)
    tab = open_phone(crew.officer, "/")
    tap_twice(tab, "Heard from ann", 700ms)
    expect crew.patrol_log()[2..] == ["Heard from ann"]
    expect tab.texts(css(".silence strong")) == ["bo"]
    wait(3s)
    tab.tap("Heard from bo")
    expect crew.patrol_log()[2..] == ["Heard from ann", "Heard from bo"]
  })
}
