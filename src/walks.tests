import test_tabs { BrowserTab, css }
import server/scenarios { wait }
import ../share/plan { Plan }
import ./crew { Crew, gather_crew }
import ./main { play }
import ./sections { Details }
import ./patrol
import ./board
import ./forms { Entries, submit }

with scenarios

fn walked_in(crew: Crew, id: Str) -> Int { crew.section(id).coverage.walked }

test "only the person who holds a section can record a walk in it, and only within it" {
  play(() => {
    crew = gather_crew()
    walking = Server.walks.record(crew.mill, 0, 400)
    expect crew.ann.send(walking) fails e
      and e.message == "Claim Mill before you record a walk in it."
    crew.ann.send(Server.patrol.claim_section(crew.mill))
    expect each(copy crew.bo, copy crew.officer).send(walking) fails e and e.kind is :forbidden
    expect crew.ann.send(Server.walks.record(crew.mill, 900, 1_001)) fails e
      and e.message == "Mill is 0–1,000 m."
    expect crew.ann.send(Server.walks.record(crew.mill, 900, 900)) fails e and e.kind is :invalid
    expect walked_in(crew, crew.mill) == 0
  })
}

test "a walk counts for as long as the plan says" {
  play(() => {
    crew = gather_crew()
    crew.ann.send(Server.patrol.claim_section(crew.mill))
    crew.ann.send(Server.walks.record(crew.mill, 0, 400))
    wait(2h)
    crew.ann.send(Server.walks.record(crew.mill, 300, 550))
    wait(119m)
    expect walked_in(crew, crew.mill) == 550
    wait(1m)
    expect walked_in(crew, crew.mill) == 250
    crew.set_plan(Plan { walk_minutes: 119 })
    expect walked_in(crew, crew.mill) == 0
  })
}

test "under the longest plan a walk counts for a day, and its time is shown for two" {
  play(() => {
    crew = gather_crew()
    crew.ann.send(Server.patrol.claim_section(crew.mill))
    crew.ann.send(Server.walks.record(crew.mill, 0, 400))
    wait(24h - 1m)
    expect walked_in(crew, crew.mill) == 0
    crew.set_plan(Plan { walk_minutes: 1_440 })
    expect walked_in(crew, crew.mill) == 400
    wait(1m)
    expect walked_in(crew, crew.mill) == 0

    // The page says "No walk in the last two days" of a stretch that has no time.
    wait(24h - 1m)
    expect crew.section(crew.mill).coverage.stretches[0].last_walked is not none
    wait(2m)
    expect crew.section(crew.mill).coverage.stretches[0].last_walked is none
  })
}

test "walked meters stay where they are when a section is split" {
  play(() => {
    crew = gather_crew()
    crew.ann.send(Server.patrol.claim_section(crew.mill))
    crew.ann.send(Server.walks.record(crew.mill, 500, 900))
    whole = Details { name: "Mill", from: 0, to: 1_000 }
    _ = crew.officer.send(Server.sections.update(crew.mill, calls.Edit.of(whole, Details {
      ..whole,
      to: 600,
    })))

    weir = crew.officer.send(Server.sections.add(Details { name: "Weir", from: 600, to: 1_000 }))
    expect (walked_in(crew, crew.mill), walked_in(crew, weir)) == (100, 300)
  })
}

test "a walk can be taken back by its walker or an officer, and by nobody else" {
  play(() => {
    crew = gather_crew()
    crew.ann.send(Server.patrol.claim_section(crew.mill))
    crew.ann.send(Server.walks.record(crew.mill, 0, 400))
    [walk] = crew.bo.send(Server.board.section(crew.mill)).walks else panic("one walk")
    expect not walk.may_take_back
    expect crew.bo.send(Server.walks.take_back(walk.id)) fails e and e.kind is :forbidden
    each(copy crew.ann, copy crew.officer).send(Server.walks.take_back(walk.id))
    expect walked_in(crew, crew.mill) == 0
  })
}

// ## Through the page

test "a volunteer records overlapping walks, and sees what's left" with test_tabs {
  play(() => {
    tab = gather_crew().ann.open_tab("/")
    tab.click("Sluice")
    expect not tab.is_visible("Record walk")
    tab.click("Claim Sluice")
    submit(tab, :walk, Entries { from: 1_000, to: 1_200 })
    wait(10m)
    submit(tab, :walk, Entries { from: 1_350, to: 1_100 })
    expect tab.texts(css(".stats dd")) == ["350 m", "250 m", "600 m"]
    expect tab.texts(css(".stretches strong"))
      == ["1,000–1,100 m", "1,100–1,350 m", "1,350–1,600 m"]
    expect tab.texts(css(".stretches .status")) == ["Walked", "Walked", "Unseen"]

    tab.click("Take back 1,100–1,350 m")
    tab.click("Take it back")
    expect tab.texts(css(".stats dd")) == ["200 m", "400 m", "600 m"]

    tab.click("Whole section")
    tab.click("Record walk")
    expect tab.texts(css(".stats dd")) == ["600 m", "0 m", "600 m"]
  })
}

test "a walk is recorded once, whatever the network does" with test_tabs {
  play(() => {
    crew = gather_crew()
    crew.ann.send(Server.patrol.claim_section(crew.mill))
    tab = crew.ann.open_tab("/sections/{crew.mill}")
    tab.set_network(each(:lost_request(1), :lost_reply(1), :repeat(5s)))
    submit(tab, :walk, Entries { from: 0, to: 400 })
    wait(45s)
    expect crew.ann.send(Server.board.section(crew.mill)).walks.size == 1
  })
}

test "a walk counts from when it was seen, even if that's before its section was claimed"
    with test_tabs {
  set_time_limit(2m)
  play(() => {
    crew = gather_crew()
    wait(3h)
    tab = crew.ann.open_tab("/sections/{crew.mill}")
    tab.click("Claim Mill")
    submit(tab, :walk, Entries { from: 0, to: 400, minutes_ago: "180" })
    expect tab.value("Minutes ago") == ""
    submit(tab, :walk, Entries { from: 300, to: 600 })
    submit(tab, :walk, Entries { from: 600, to: 1_000, minutes_ago: "240" })
    expect tab.texts(css(".stats dd")) == ["600 m", "400 m", "1,000 m"]
    expect tab.texts(css(".walks small")) == ["ann, now", "ann, 3 hours ago"]
    wait(1h + 2s)  // The screen asks again every 2 seconds.
    expect tab.texts(css(".stats dd")) == ["300 m", "700 m", "1,000 m"]

    tab.click("Log")
    expect tab.texts(css(".happening span"))[..3]
      == ["Walked 600–1,000 m of Mill", "Walked 300–600 m of Mill", "Walked 0–400 m of Mill"]
    expect tab.texts(css(".radio-note"))
      == ["Seen Mar 1, 2027, 8:00 AM", "Seen Mar 1, 2027, 9:00 AM"]
  })
}

test "a walk can be up to 720 whole minutes ago" with test_tabs {
  play(() => {
    crew = gather_crew()
    crew.ann.send(Server.patrol.claim_section(crew.mill))
    tab = crew.ann.open_tab("/sections/{crew.mill}")
    range = "Enter whole minutes, from 0 to 720."
    for (refused, reason) in [("721", range), ("-1", range), ("1.5", "Enter a whole number.")] {
      submit(tab, :walk, Entries { from: 0, to: 400, minutes_ago: refused })
      expect tab.texts(css(".field-error")) == [reason]
      body = `{"section_id":"` + crew.mill + `","from":0,"to":400,"minutes_ago":` + refused + "}"
      expect crew.ann.post("/_calls/walks/record", body).status() == 400
    }

    submit(tab, :walk, Entries { from: 0, to: 400, minutes_ago: "720" })
    expect crew.downloaded()[5..].map(row => row[7][..16]) == ["2027-02-28T21:00"]
  })
}
