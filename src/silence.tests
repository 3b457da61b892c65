import calls { Edit, Seen }
import test_tabs { BrowserTab, css }
import server/scenarios { kill, start, wait }
import ./board
import ./crew {
  Crew, adding_photo, as_now, clock_time, gather_crew, log_size, logged, renaming, report_leak,
}
import ./follow_up
import ./main { play }
import ./patrol
import ./profile { Profile }
import ./sightings
import ./walks

with scenarios, test_tabs

test "a holder checks in, and an officer does for each other holder, on either screen" {
  play(() => {
    crew = gather_crew()
    crew.ann.send(Server.patrol.claim_section(crew.mill))
    crew.officer.send(Server.patrol.claim_section(crew.sluice))
    (screen, size) = (each("/", "/sections/{crew.mill}"), log_size(crew.officer))
    crew.ann.open_tab(screen).click("I'm OK")
    office = crew.officer.open_tab(screen)
    expect office.count(css("button", text: "Heard from")) == 1
    office.click("Heard from ann in Mill")
    expect logged(crew.officer, since: size)
      == ["patrol, ann: Checked in: I'm OK", "patrol, Duty officer for ann: Heard from ann"]

    bo = crew.bo.open_tab(screen)
    expect not bo.screen().contains("I'm OK") and not bo.screen().contains("Heard from")
    expect crew.bo.send(Server.silence.check_in(for_id: crew.id("ann"))) fails e
      and e.message == "Only a duty officer can act for someone else."
  })
}

test "someone who holds two sections has one button on the dike's screen" {
  play(() => {
    crew = gather_crew()
    for id in [crew.mill, crew.sluice] { crew.ann.send(Server.patrol.claim_section(id)) }
    expect crew.ann.open_tab("/").count(css("button", text: "I'm OK")) == 1
  })
}

// ## Silence

fn Crew.silent(self) -> List<Text> { @bo.send(Server.silence.list()).map(it => it.name) }

// An open screen asks again every 2 seconds.
fn warnings(tab: BrowserTab) -> List<Text> {
  wait(2s)
  tab.texts(css(".silence li p"))
}

test "the silent are listed longest first, until there's word from them" {
  set_time_limit(2m)
  play(() => {
    crew = gather_crew()
    crew.ann.send(Server.patrol.claim_section(crew.mill))
    wait(10m)
    crew.officer.send(Server.patrol.give(crew.sluice, crew.id("bo")))
    wait(49m)
    tab = crew.officer.open_tab("/")
    expect warnings(tab).is_empty()
    wait(1m)
    expect warnings(tab) == ["ann in Mill: no word for 1 h"]
    wait(10m)
    expect warnings(tab) == ["ann in Mill: no word for 1 h 10 min", "bo in Sluice: no word for 1 h"]
    expect tab.count(css(".silence ~ .strip")) == 1 and tab.is_visible("2 people have gone silent")

    wait(20m)
    crew.officer.send(Server.walks.record(crew.mill, 0, 9, minutes_ago: 70, for_id: crew.id("ann")))
    expect crew.silent() == ["bo", "ann"]
    crew.bo.send(Server.walks.record(crew.sluice, 1_000, 1_009, minutes_ago: 120))
    expect crew.silent() == ["ann"]
    wait(10m)
    tab.click("Heard from ann")
    expect warnings(tab).is_empty()

    for (pause, names) in [(49m, ""), (1m, "bo"), (9m, "bo"), (1m, "bo ann")] {
      wait(pause)
      expect crew.silent().join(" ") == names
    }
  })
}

test "a silence lasts through a second section and a restart, and follows the plan" {
  set_time_limit(2m)
  play(() => {
    crew = gather_crew()
    blank = Profile { name: "ann", phone: "" }
    _ = crew.ann.send(Server.profile.update(Edit.of(blank, Profile { ..blank, phone: "0611" })))
    crew.ann.send(Server.patrol.claim_section(crew.mill))
    wait(65m)
    crew.officer.send(Server.patrol.give(crew.sluice, crew.id("ann")))
    office = crew.officer.open_tab("/")
    expect warnings(office) == ["ann in Mill, Sluice: no word for 1 h 5 min"]
    expect office.attribute(css(".silence a"), "href") == "tel:0611"

    crew.release(crew.mill)
    kill()
    start([])
    bo = crew.bo.open_tab("/")
    expect warnings(bo) == ["ann in Sluice: no word for 1 h 5 min"]
    expect bo.count(css(".silence a")) + bo.count(css(".silence button")) == 0
    expect crew.bo.send(Server.silence.list())[0].phone is none

    office.visit("/setup")
    office.type("Check in every", "90")
    office.click("Save the plan")
    expect warnings(bo).is_empty()
    for (pause, count) in [(24m, 0), (1m, 1), (5m, 1)] {
      wait(pause)
      expect warnings(bo).size == count
    }

    crew.ann.open_tab("/").click("I'm OK")
    for (pause, count) in [(0m, 0), (89m, 0), (1m, 1)] {
      wait(pause)
      expect warnings(bo).size == count
    }

    crew.release(crew.sluice)
    expect warnings(bo).is_empty()
  })
}

type News = photo | rename | report_for | recheck_for | walk_taken_back | given_again

test "each kind of word counts from its own time, and so does a new patrol" {
  set_time_limit(2m)
  (news, expected) = each(
    (News.photo, "09:50"),
    (:rename, "09:50"),
    (:report_for, "09:20"),
    (:recheck_for, "09:20"),
    (:walk_taken_back, "09:20"),
    (:given_again, "09:50"),
  )

  play(() => {
    crew = gather_crew()
    (officer, ann) = (crew.officer, crew.id("ann"))
    crew.ann.send(Server.patrol.claim_section(crew.mill))
    wait(50m)
    _ = report_leak(crew.bo, 500, :minor)
    match news {
      :photo => crew.ann.send(adding_photo(1))
      :rename => _ = crew.ann.send(renaming(crew.ann, "Anna"))
      :report_for => _ =
        officer.send(Server.sightings.report(500, :leak, :minor, "", minutes_ago: 30, for_id: ann))
      :recheck_for => _ = officer.send(
        Server.follow_up.recheck(as_now(crew, 1), :minor, "", minutes_ago: 30, for_id: ann)
      )
      :walk_taken_back => {
        officer.send(Server.walks.record(crew.mill, 0, 9, minutes_ago: 30, for_id: ann))
        officer.send(
          Server.walks.take_back(officer.send(Server.board.section(crew.mill)).walks[0].id)
        )
      }
      :given_again => {
        crew.release(crew.mill)
        officer.send(Server.patrol.give(crew.mill, ann))
      }
    }

    wait(2h)
    expect officer.send(Server.silence.list()).map(it => clock_time(it.since)) == [expected]
    expect crew.section(crew.mill).holder is not none
  })
}
