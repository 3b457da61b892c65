import test_tabs { css }
import server/scenarios
import ./crew { gather_crew }
import ./main { play }
import ./patrol
import ./logbook

with scenarios, test_tabs

test "an officer can phone a section's holder, and another volunteer can't" {
  play(() => {
    crew = gather_crew()
    crew.ann.send(Server.patrol.claim_section(crew.mill))
    ann = crew.ann.open_tab("/account")
    ann.type("Phone", "call me")
    ann.click("Save")
    expect ann.is_visible("Enter a phone number, such as +31 6 1234 5678.")
    ann.type("Phone", "0612345678")
    ann.click("Save")

    office = crew.officer.open_tab("/")
    expect office.attribute("Call ann", "href") == "tel:0612345678"
    office.click("People")
    expect office.texts(css("td a")) == ["0612345678"]
    expect not crew.bo.open_tab("/").received_text().contains("0612345678")
  })
}

test "a new name doesn't change what the log says about the past" {
  play(() => {
    crew = gather_crew()
    crew.ann.send(Server.patrol.claim_section(crew.mill))
    tab = crew.ann.open_tab("/account")
    tab.type("Name", "Ann Visser")
    tab.click("Save")
    expect crew.section(crew.mill).holder?.name == "Ann Visser"
    expect crew.bo.send(Server.logbook.latest()).lines[0].author == "ann"
  })
}

test "a volunteer who sees something critical is given the duty phone" {
  play(() => {
    crew = gather_crew()
    office = crew.officer.open_tab("/setup")
    office.type("Duty phone", "0201234567")
    office.click("Save the plan")
    tab = crew.ann.open_tab("/report")
    expect not tab.is_visible("Call 0201234567")
    tab.click("Critical")
    expect tab.attribute("Call 0201234567", "href") == "tel:0201234567"
  })
}
