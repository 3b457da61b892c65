import tasks
import test_tabs { css }
import server/scenarios { becomes_true, kill, start, wait }
import ./account { signed_in }
import ./board
import ./crew { Crew, gather_crew }
import ./main { play }
import ./people { invited }
import ./sections { Details, ListedSection }

with scenarios

fn seen_hold(crew: Crew, id: Str) -> Seen<SeenHold> {
  Seen.of(crew.section(id).holder?.hold else panic("it isn't held"))
}

test "of five volunteers who claim a section at once, exactly one gets it" {
  play(() => {
    simulate(only: [], () => {
      crew = gather_crew()
      names = ["cy", "di", "ed", "flo", "gus"]
      rivals = names.map(name => invited(name).0)
      claiming = Server.patrol.claim_section(crew.mill)
      statuses = tasks.map_index(rivals.size, i => rivals[i].post_call(claiming).status())
      expect statuses.count(status => status == 200) == 1
      expect crew.section(crew.mill).holder?.name == names[statuses.find(200) else never]
    })
  })
}

test "only its holder or an officer can release a section, which lasts through a restart" {
  play(() => {
    crew = gather_crew()
    crew.ann.send(Server.patrol.claim_section(crew.mill))
    kill()
    start([])
    releasing = Server.patrol.release(seen_hold(crew, crew.mill))
    expect crew.bo.send(releasing) fails e and e.kind is :forbidden
    expect crew.officer.send(Server.patrol.claim_section(crew.mill)) fails e
      and e.message == "ann has already claimed Mill."
    each(copy crew.ann, copy crew.officer).send(releasing)
    expect crew.section(crew.mill).holder is none
  })
}

test "an officer's late release doesn't take a section from its next holder" {
  play(() => {
    crew = gather_crew()
    crew.ann.send(Server.patrol.claim_section(crew.mill))
    releasing = Server.patrol.release(seen_hold(crew, crew.mill))
    crew.ann.send(releasing)
    crew.bo.send(Server.patrol.claim_section(crew.mill))
    expect crew.officer.send(releasing) fails e and e.message == "Mill has changed hands meanwhile."
    expect crew.section(crew.mill).holder?.name == "bo"
  })
}

test "someone who leaves the crew loses their sections, and nobody else does" {
  play(() => {
    crew = gather_crew()
    (cy, cy_id) = invited("cy")
    cy.send(Server.patrol.claim_section(crew.mill))
    crew.ann.send(Server.patrol.claim_section(crew.sluice))
    crew.officer.send(
      each(Server.people.set_disabled(cy_id, true), Server.people.set_role(cy_id, :newcomer))
    )
    expect crew.section(crew.mill).holder is none
    expect crew.section(crew.sluice).holder?.name == "ann"
  })
}

test "someone who claims a section just as they leave the crew isn't left holding it" {
  play(() => {
    (officer, (cy, cy_id)) = (signed_in("admin"), invited("cy"))
    mill = officer.send(Server.sections.add(Details { name: "Mill", from: 0, to: 1_000 }))
    leaving =
      each(Server.people.set_disabled(cy_id, true), Server.people.set_role(cy_id, :newcomer))
    racing = [officer.new_call(leaving), cy.new_call(Server.patrol.claim_section(mill))]
    statuses = simulate(only: [], () => tasks.map_index(2, i => racing[i].send().status()))
    expect statuses[0] == 200 and statuses[1] != 500
    expect officer.send(Server.board.section(mill)).section.holder is none
  })
}

test "a claim that's still on its way when its sender leaves the crew is refused" {
  play(() => {
    (crew, (cy, cy_id)) = (gather_crew(), invited("cy"))
    slow_claim = cy.with_slow_body(4s).new_call(Server.patrol.claim_section(crew.mill))
    leaving =
      each(Server.people.set_disabled(cy_id, true), Server.people.set_role(cy_id, :newcomer))
    statuses = tasks.map_index(2, i => {
      if i == 0 { return slow_claim.send().status() }
      wait(2s)
      crew.officer.post_call(leaving).status()
    })

    // The library has the page send such a call again, and it's then judged by who they are now.
    expect statuses == [503, 200]
    expect cy.send(Server.patrol.claim_section(crew.mill)) fails e
      and e.kind is :signed_out | :forbidden
    expect crew.section(crew.mill).holder is none
  })
}

test "a held section keeps its holder when it's edited, and can't be removed" {
  play(() => {
    crew = gather_crew()
    crew.ann.send(Server.patrol.claim_section(crew.mill))
    details = Details { name: "Old Mill", from: 0, to: 900 }
    change = calls.Edit.of(Details { name: "Mill", from: 0, to: 1_000 }, details)
    _ = crew.officer.send(Server.sections.update(crew.mill, change))
    removing = Server.sections.remove(Seen.of(ListedSection { id: crew.mill, details }))
    expect crew.officer.send(removing) fails e
      and e.message == "ann holds Old Mill. Release it first."
    expect crew.section(crew.mill).holder?.name == "ann"
  })
}

// ## Through the page

test "a volunteer who is second to claim a section is told who has it" with test_tabs {
  play(() => {
    crew = gather_crew()
    (ann, bo) = (crew.ann.open_tab("/"), crew.bo.open_tab("/"))
    bo.set_network(:late_request(2s))
    bo.click("Claim Mill")
    ann.click("Claim Mill")
    expect becomes_true(5s, () => bo.is_visible("ann has already claimed Mill."))
    expect bo.texts(css(".holder-name")) == ["ann", "Nobody on patrol"]
    expect not bo.is_visible("Release Mill")
  })
}

test "an officer is asked before they take a section from a volunteer" with test_tabs {
  play(() => {
    crew = gather_crew()
    crew.ann.send(Server.patrol.claim_section(crew.mill))
    tab = crew.officer.open_tab("/")
    tab.click("Release Mill")
    expect tab.is_visible("Take Mill from ann?")
    tab.click("Release")
    wait(1s)
    expect tab.texts(css(".holder-name")) == ["Nobody on patrol", "Nobody on patrol"]
  })
}
