import calls { Edit }
import tasks
import test_tabs { css }
import server/scenarios { TestClient, anonymous, as_user, checkpoint, start, wait }
import ./account { mailed_code, signed_in }
import ./crew { Crew, gather_crew, log_size, logged, renaming, report_leak }
import ./main { play }
import ./people { id_of }
import ./profile { Profile }
import ./roles { Role }
import ./spot_board

with scenarios

// Their address is stranger@example.com.
fn stranger_called(name: Str) -> TestClient {
  (since, email) = (checkpoint(), "stranger@example.com")
  anonymous().send(Server.account.join(name, email, "a-password", none))
  joining = Server.account.join(name, email, "a-password", mailed_code("stranger", since))
  as_user("stranger").with_login(anonymous().post_call(joining))
}

test "a volunteer's rename is logged with both names, and their phone number isn't" with test_tabs {
  play(() => {
    crew = gather_crew()
    _ = report_leak(crew.ann, 500, :minor)
    size = log_size(crew.officer)
    tab = crew.ann.open_tab("/account")
    tab.type("Name", "Ann Visser")
    tab.click("Save")
    expect logged(crew.officer, since: size) == ["setup, ann: Renamed ann to Ann Visser"]
    expect crew.bo.send(Server.spot_board.one(1)).history.map(line => line.author) == ["ann"]

    tab.type("Phone", "0612345678")
    tab.click("Save")
    expect crew.ann.send(Server.profile.mine()).phone == "0612345678"
    expect log_size(crew.officer) == size + 1
  })
}

test "the log says who was let in, promoted, disabled and enabled, and by whom" with test_tabs {
  play(() => {
    crew = gather_crew()
    size = log_size(crew.officer)
    stranger = stranger_called("Bo")
    office = crew.officer.open_tab("/people")
    _ = stranger.send(renaming(stranger, "Bo Smit"))
    expect log_size(crew.officer) == size

    office.click("Let in stranger@example.com")
    for choice in ["Make officer", "Disable", "Enable"] {
      office.click("Manage stranger@example.com")
      office.click(choice)
    }

    deeds: List<Text> = [
      "Let in Bo Smit as a volunteer",
      "Made Bo Smit a duty officer",
      "Disabled Bo Smit",
      "Enabled Bo Smit",
    ]

    expect logged(crew.officer, since: size) == deeds.map(deed => "setup, Duty officer: {deed}")
    expect crew.ann.open_tab("/log").texts(css(".happening span"))[..4] == deeds.reversed()
    download = crew.ann.get("/log.csv").body
    expect download.lines()[1 + size..].map(row => Text(row.cut(',').1 else ""))
      == deeds.map(deed => "Duty officer,setup,,{deed},,,,")
    expect not download.contains("@")
  })
}

// The request begins as a newcomer's, and is saved as a volunteer's.
fn renames_while_let_in(officer: TestClient, name: Str) -> List<Int> {
  stranger = stranger_called("Mal")
  racing = [
    stranger.with_slow_body(2s).new_call(renaming(stranger, name)),
    officer.new_call(Server.people.set_role(id_of(officer, "stranger"), :volunteer)),
  ]

  tasks.map_index(racing.size, i => racing[i].send().status())
}

test "a rename that arrives just after its sender is let in is logged" {
  play(() => {
    officer = signed_in("admin")
    expect renames_while_let_in(officer, "Max") == [200, 200]
    expect logged(officer)
      == ["setup, Duty officer: Let in Mal as a volunteer", "setup, Mal: Renamed Mal to Max"]
  })
}

// ## Names that are taken

test "a volunteer can't take the officer's name" with test_tabs {
  play(() => {
    crew = gather_crew()
    size = log_size(crew.officer)
    tab = crew.ann.open_tab("/account")
    tab.type("Name", "duty OFFICER")
    tab.click("Save")
    expect tab.is_visible("The name duty OFFICER is taken by someone else in the crew.")
    expect crew.ann.send(Server.profile.mine()).name == "ann" and log_size(crew.officer) == size
  })
}

test "a newcomer with a taken name is let in only once they've changed it" with test_tabs {
  play(() => {
    crew = gather_crew()
    (size, stranger) = (log_size(crew.officer), stranger_called("Bo"))
    office = crew.officer.open_tab("/people")
    office.click("Let in stranger@example.com")
    expect office.screen().contains("The name Bo is taken by someone else in the crew.")
    expect stranger.send(Server.account.me()).role is :newcomer

    _ = stranger.send(renaming(stranger, "Bo Smit"))
    office.click("Let in stranger@example.com")
    expect logged(crew.officer, since: size)
      == ["setup, Duty officer: Let in Bo Smit as a volunteer"]
  })
}

test "nobody is invited with a taken name" with test_tabs {
  play(() => {
    office = gather_crew().officer.open_tab("/people")
    office.click("Invite someone")
    office.type("Their name", "Ann")
    office.type("Their email", "cy@example.com")
    since = checkpoint()
    office.click("Invite")
    expect office.has_text(css("dialog"), "The name Ann is taken by someone else in the crew.")
    wait(1m)
    expect since.outgoing_calls("MAIL cy@example.com").is_empty()
  })
}

test "a stranger sees the same whether or not their name is taken" with test_tabs {
  name = each("Bo", "Cy")
  play(() => {
    _ = gather_crew()
    tab = stranger_called(name).open_tab("/")
    expect tab.texts(css("main h1")) == ["A duty officer has to let you in first."]
    tab.visit("/account")
    tab.type("Name", "{name} ")
    tab.click("Save")
    expect tab.is_visible("Your details are saved.") and not tab.screen().contains("taken")
  })
}

test "a newcomer can't take a name by having their rename arrive just after they're let in" {
  play(() => {
    officer = signed_in("admin")
    expect renames_while_let_in(officer, "Duty officer") == [400, 200]
    expect officer.send(Server.people.list()).map(it => it.name) == ["Duty officer", "Mal"]
  })
}

test "of three who ask for one name at the same moment, just one gets it" {
  play(() => {
    crew = gather_crew()
    racing = [
      crew.ann.new_call(renaming(crew.ann, "Cy")),
      crew.bo.new_call(renaming(crew.bo, "CY")),
      crew.officer.new_call(Server.people.invite("cy", "cy@example.com", :volunteer)),
    ]

    statuses = simulate(only: [], () => tasks.map_index(3, i => racing[i].send().status()))
    expect statuses.sorted() == [200, 400, 400]
    expect crew.officer.send(Server.people.list()).count(it => it.name.lower_ascii() == "cy") == 1
  })
}

test "an officer who is added at a start shares the first one's name, which stops nothing else" {
  play(() => {
    start(["ADMIN_EMAIL=relief@example.com"])
    (first, relief) = (signed_in("admin"), signed_in("relief"))
    expect first.send(Server.people.list()).map(it => it.name) == ["Duty officer", "Duty officer"]
    was = relief.send(Server.profile.mine())
    _ = relief.send(Server.profile.update(Edit.of(was, Profile { ..was, phone: "0612345678" })))
    expect log_size(first) == 0

    // Another spelling is a rename, though.
    expect relief.send(renaming(relief, "Duty Officer")) fails e and e.message.contains("taken")
    id = id_of(first, "relief")
    for role in [Role.volunteer, :officer] { first.send(Server.people.set_role(id, role)) }
    for is_disabled in [true, false] { first.send(Server.people.set_disabled(id, is_disabled)) }
    _ = first.send(renaming(first, "Olga"))
    expect log_size(first) == 5
  })
}

test "someone whose name has come to be shared can be invited again" {
  play(() => {
    first = signed_in("admin")
    _ = first.send(renaming(first, "Olga"))
    inviting = Server.people.invite("Duty officer", "cy@example.com", :volunteer)
    first.send(inviting)
    start(["ADMIN_EMAIL=relief@example.com"])
    first.send(inviting)
    expect logged(first, since: 2) == ["setup, Olga: Invited Duty officer as a volunteer"]
  })
}
