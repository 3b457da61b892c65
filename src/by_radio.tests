// What an officer does for someone else.
import calls
import tasks
import test_tabs { BrowserTab, css }
import server/scenarios { wait }
import ./account { joined }
import ./board
import ./crew { Crew, as_now, clock_time, gather_crew, logged, renaming, report_leak }
import ./follow_up
import ./forms { Absence, Entries, be_away, fill_in, open_form, submit }
import ./logbook
import ./main { play }
import ./patrol
import ./people
import ./sightings
import ./walks

with scenarios, test_tabs

// Returns the id of Cy, who hasn't accepted yet.
fn Crew.invite_cy(self) -> Text {
  @officer.send(Server.people.invite("Cy", "cy@example.com", :volunteer))
  @id("cy")
}

// ## Reports and rechecks

test "an officer reports for Bo, and the log names both as they were called then" {
  play(() => {
    crew = gather_crew()
    wait(1h)
    tab = crew.officer.open_tab("/report")
    radioed = Entries { position: 500, severity: :critical, minutes_ago: "30", radioed_in_by: "bo" }
    submit(tab, :report, radioed)
    expect crew.spots().map(it => (clock_time(it.due), it.is_overdue)) == [("09:50", true)]

    _ = crew.bo.send(renaming(crew.bo, "Boris"))
    wait(2s)
    note = "For bo, seen Mar 1, 2027, 9:30 AM"
    expect tab.texts(css(".history small")) == ["Duty officer, Mar 1, 2027, 10:00 AM"]
    expect tab.texts(css(".radio-note")) == [note]
    [saved, who, _, _, _, _, _, seen, whom] = crew.downloaded()[4] else panic("nine columns")
    expect (saved[11..16], who, seen[11..16], whom) == ("10:00", "Duty officer", "09:30", "bo")

    if each(true, false) { tab.back() } else { tab.click("Report") }
    expect (tab.value("Minutes ago"), tab.value("Radioed in by")) == ("", "")
    tab.click("Log")
    tab.type("Search", "bo leak")
    expect tab.texts(css(".radio-note")) == [note]
  })
}

test "only an officer acts for someone else, who has to be in the crew and not disabled" {
  set_time_limit(2m)
  play(() => {
    (crew, _) = (gather_crew(), joined("mal"))
    _ = report_leak(crew.ann, 500, :minor)
    if each(true, false) { crew.close_spot() }

    (bo, cy) = (crew.id("bo"), crew.invite_cy())
    crew.officer.send(Server.people.set_disabled(cy, true))
    before = logged(crew.officer)
    for (sender, id, reason) in [
      (copy crew.ann, bo, "Only a duty officer can act for someone else."),
      (copy crew.officer, crew.id("mal"), "That person isn't in the crew, or has been disabled."),
      (copy crew.officer, cy, "That person isn't in the crew, or has been disabled."),
      (copy crew.officer, "nobody", "That person isn't in the crew, or has been disabled."),
    ] {
      seen = as_now(crew, 1)
      expect sender.send(Server.sightings.report(500, :leak, :critical, "", for_id: id)) fails e
        and e.message == reason
      expect sender.send(Server.follow_up.recheck(seen, :critical, "", for_id: id)) fails e
        and e.message == reason
      expect sender.send(
        Server.follow_up.recheck_at_once(seen.value, :critical, "", for_id: id)
      ) fails e and e.message == reason
    }

    expect logged(crew.officer) == before
    expect crew.officer.send(Server.sightings.radio_sources()).map(it => it.name) == ["ann", "bo"]
    expect crew.ann.send(Server.sightings.radio_sources()).is_empty()
  })
}

test "an officer can act for someone who is only invited, and what's for oneself is one's own" {
  play(() => {
    crew = gather_crew()
    _ = crew.officer.send(Server.sightings.report(5, :leak, :minor, "", for_id: crew.invite_cy()))
    expect logged(crew.officer).last()
      == "trouble, Duty officer for Cy: Reported a leak at 5 m (seen 09:00, saved 09:00)"
    _ = crew.officer.send(Server.sightings.report(6, :leak, :minor, "", for_id: crew.id("admin")))
    expect logged(crew.officer).last()
      == "trouble, Duty officer: Reported a leak at 6 m (seen 09:00, saved 09:00)"
    expect crew.downloaded()[5..].map(row => row[8]) == ["Cy", ""]
    expect not crew.ann.open_tab(each("/report", "/spots/1")).is_visible("Radioed in by")
  })
}

fn recheck_for_bo(crew: Crew) -> BrowserTab {
  _ = report_leak(crew.ann, 500, :serious, minutes_ago: 30)
  tab = crew.officer.open_tab("/spots/1")
  fill_in(tab, :recheck, Entries { severity: :minor, minutes_ago: "10", radioed_in_by: "bo" })
  tab
}

test "after a recheck for Bo, even one that outlasted a reload, the next is the officer's own" {
  play(() => {
    crew = gather_crew()
    tab = recheck_for_bo(crew)
    be_away(tab, each(Absence.no_absence, :reload, :back, :link("Leak at 500 m")))
    tab.click("Record recheck")
    expect logged(crew.officer).last()
      == "trouble, Duty officer for bo: Rechecked it, and found it milder (seen 08:50, saved 09:00)"
    wait(2s)
    tab.click("Minor")
    tab.click("Record recheck")
    expect logged(crew.officer).last()
      == "trouble, Duty officer: Rechecked it, and found it no worse (seen 09:00, saved 09:00)"
    expect tab.texts(css(".radio-note"))
      == ["For bo, seen Mar 1, 2027, 8:50 AM", "Seen Mar 1, 2027, 8:30 AM"]
  })
}

test "a recheck that becomes a report is still for Bo" {
  play(() => {
    crew = gather_crew()
    tab = recheck_for_bo(crew)
    crew.close_spot()
    wait(each(0s, 5s))
    tab.click("Record recheck")
    expect logged(crew.officer).last()
      == "trouble, Duty officer for bo: Reported a leak at 500 m (seen 08:50, saved 09:00)"
    expect tab.texts(css(".radio-note")) == ["For bo, seen Mar 1, 2027, 8:50 AM"]
  })
}

test "a recheck for someone who is disabled meanwhile is refused, and isn't saved as one's own" {
  play(() => {
    crew = gather_crew()
    tab = recheck_for_bo(crew)
    crew.officer.send(Server.people.set_disabled(crew.id("bo"), true))
    wait(5s)
    tab.click("Record recheck")
    expect tab.is_visible("That person isn't in the crew, or has been disabled.")
    expect logged(crew.officer).last() == "setup, Duty officer: Disabled bo"
  })
}

// ## Sections

test "an officer gives Bo a free section, but nobody gives a held one, and Ann gives none" {
  play(() => {
    crew = gather_crew()
    tab = crew.officer.open_tab(each("/", "/sections/{crew.mill}"))
    tab.click("Give Mill")
    tab.type("Who will patrol it?", "bo")
    tab.click("Give it")
    expect tab.texts(css(".holder-name"))[0] == "bo" and not tab.is_visible("Give Mill")
    expect logged(crew.officer).last() == "patrol, Duty officer for bo: Gave Mill to bo"
    expect crew.bo.open_tab("/").is_visible("Record a walk in Mill")

    for name in ["ann", "bo"] {
      expect crew.officer.send(Server.patrol.give(crew.mill, crew.id(name))) fails e
        and e.message == "bo already holds Mill."
      expect crew.ann.send(Server.patrol.give(crew.sluice, crew.id(name))) fails e
        and e.message == "Only a duty officer can give someone a section."
    }

    expect not crew.ann.open_tab("/").is_visible("Give Sluice")
  })
}

test "an officer who is giving a section is told if it's claimed meanwhile" {
  play(() => {
    crew = gather_crew()
    tab = crew.officer.open_tab("/")
    tab.click("Give Mill")
    tab.type("Who will patrol it?", "bo")
    crew.ann.send(Server.patrol.claim_section(crew.mill))
    wait(5s)
    tab.click("Give it")
    expect tab.is_visible("ann already holds Mill.")
  })
}

// Each way in which someone who is only invited can leave the crew.
fn leaving(id: Str) -> calls.ExportCall<()> {
  each(
    Server.people.withdraw(id),
    Server.people.invite("Cy", "cy@example.com", :newcomer),
    Server.people.set_role(id, :newcomer),
    Server.people.set_disabled(id, true),
  )
}

test "someone who is only invited loses the section that they were given if they leave the crew" {
  play(() => {
    crew = gather_crew()
    cy = crew.invite_cy()
    crew.officer.send(Server.patrol.give(crew.mill, cy))
    crew.officer.send(Server.people.invite("Cy", "cy@example.com", :volunteer))
    expect crew.section(crew.mill).holder?.name == "Cy"
    crew.officer.send(leaving(cy))
    expect crew.section(crew.mill).holder is none
    expect crew.officer.send(Server.logbook.latest()).lines[1].text == "Released Mill from Cy"
    expect crew.officer.send(Server.patrol.give(crew.mill, cy)) fails e and e.kind is :invalid
  })
}

test "a section that's given as its person leaves, or as it's claimed, ends up with the claimer or free" {
  set_time_limit(2m)
  play(() => {
    crew = gather_crew()
    cy = crew.invite_cy()
    racing = [
      crew.officer.new_call(leaving(cy)),
      crew.officer.new_call(Server.patrol.give(crew.mill, cy)),
      crew.ann.new_call(Server.patrol.claim_section(crew.mill)),
    ]

    statuses = simulate(only: [], () => tasks.map_index(3, i => racing[i].send().status()))
    expect statuses[0] == 200 and statuses.all(status => status < 500)
    expect crew.section(crew.mill).holder?.name
      == if statuses[2] == 200 { some("ann") } else { none }
  })
}

// ## Walks

fn Crew.walkers(self) -> List<Text> {
  @officer.send(Server.board.section(@mill)).walks.map(it => it.walker)
}

fn walk_for_bo(crew: Crew) -> BrowserTab {
  crew.officer.send(Server.patrol.give(crew.mill, crew.id("bo")))
  tab = crew.officer.open_tab("/sections/{crew.mill}")
  expect tab.is_visible("bo's walk")
  fill_in(tab, :walk, Entries { from: 0, to: 500 })
  tab
}

test "a walk that an officer records for Bo is Bo's, and he can take it back but Ann can't" {
  play(() => {
    crew = gather_crew()
    tab = walk_for_bo(crew)
    be_away(tab, each(Absence.no_absence, :reload, :back, :link("Mill")))
    tab.click("Record walk")
    expect tab.is_visible("bo's walk is recorded.")
      and tab.texts(css(".walks small")) == ["bo, now"]
    expect logged(crew.officer).last()
      == "patrol, Duty officer for bo: Walked 0–500 m of Mill (seen 09:00, saved 09:00)"

    expect crew.ann.send(Server.walks.record(crew.mill, 0, 500, for_id: crew.id("bo"))) fails e
      and e.message == "Only a duty officer can act for someone else."
    [walk] = crew.ann.send(Server.board.section(crew.mill)).walks else panic("one walk")
    expect crew.ann.send(Server.walks.take_back(walk.id)) fails e and e.kind is :forbidden
    crew.bo.send(Server.walks.take_back(walk.id))
    expect crew.walkers().is_empty()
  })
}

test "a walk that's being filled in for Bo is refused once Ann holds his section" {
  play(() => {
    crew = gather_crew()
    tab = walk_for_bo(crew)
    pause = each(0s, 5s)
    crew.release(crew.mill)
    wait(pause)
    crew.ann.send(Server.patrol.claim_section(crew.mill))
    wait(pause)
    tab.type("To", "600")
    for _ in 0..2 {
      tab.click("Record walk")
      expect tab.is_visible("bo no longer holds Mill.") and crew.walkers().is_empty()
      wait(2s)
    }

    tab.click("Start over")
    expect tab.is_visible("ann's walk") and tab.value("To") == ""
    tab.click("Whole section")
    tab.click("Record walk")
    expect crew.walkers() == ["ann"]
  })
}

test "a walk that has only its minutes so far is Bo's already" {
  play(() => {
    crew = gather_crew()
    tab = open_form(crew, :walk, sender: :officer_for_bo)
    tab.type("Minutes ago", "5")
    crew.release(crew.mill)
    crew.ann.send(Server.patrol.claim_section(crew.mill))
    wait(5s)
    expect tab.is_visible("bo's hold on this section has ended, so this walk can't be recorded.")
    tab.click("Start over")
    expect tab.is_visible("ann's walk") and tab.value("Minutes ago") == ""
  })
}

test "a reload doesn't turn a walk for Bo into one for the next holder" {
  play(() => {
    crew = gather_crew()
    tab = walk_for_bo(crew)
    crew.release(crew.mill)
    crew.ann.send(Server.patrol.claim_section(crew.mill))
    wait(each(0s, 5s))
    tab.reload()
    wait(2s)
    tab.click("Record walk")
    expect crew.walkers().is_empty()
  })
}

test "a walk outlasts its walker's invitation" {
  play(() => {
    crew = gather_crew()
    cy = crew.invite_cy()
    crew.officer.send(Server.patrol.give(crew.mill, cy))
    crew.officer.send(Server.walks.record(crew.mill, 0, 500, for_id: cy))
    crew.officer.send(Server.people.withdraw(cy))
    expect crew.walkers() == ["a withdrawn invitee"]
    expect crew.downloaded()[6][8] == "Cy"
  })
}
