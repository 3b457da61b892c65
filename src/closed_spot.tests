// A spot may be closed between when a volunteer chooses what they found, and when they press the
// button. The claims in follow_up.stet only cover the calls that the page then sends.
import test_tabs { BrowserTab, css }
import server/scenarios { becomes_true, wait }
import ../share/trouble { Severity }
import ./crew { Crew, adding_photo, gather_crew, png, report_leak }
import ./forms { Absence, Entries, be_away, fill_in }
import ./main { play }
import ./news { News, bring_news }
import ./sightings
import ./spot_board

with scenarios, test_tabs

const will_be_a_report =
  "This spot has been closed, so what you found will now be sent as a report."

test "two findings outlast their spot's closing, and make one new spot" {
  play(() => {
    crew = gather_crew()
    _ = report_leak(crew.ann, 500, :minor)
    _ = crew.bo.send(Server.sightings.report(515, :crack, :minor, ""))
    (ann, bo) = (crew.ann.open_tab("/spots/1"), crew.bo.open_tab("/spots/1"))
    ann.click("Critical")
    ann.type("Note (optional)", "Sand behind the bags")
    bo.click("Serious")
    crew.close_spot()
    wait(30m)
    expect ann.is_visible(will_be_a_report) and bo.is_visible(will_be_a_report)
    expect ann.is_checked("Critical") and bo.is_checked("Serious")
    expect ann.value("Note (optional)") == "Sand behind the bags"

    ann.click("Record recheck")
    expect ann.is_visible("Your report opened spot 2.")
    expect ann.texts(css("h1")) == ["Spot 2: Leak at 507 m"]
    expect ann.texts(css(".history .note")) == ["Sand behind the bags"]
    [opened] = crew.spots() else panic("one open spot")
    expect (opened.number, opened.severity, opened.minutes_left) == (2, :critical, 20)
    expect "{opened.due}".contains("T09:50")

    wait(5m)
    bo.click("Record recheck")
    expect bo.is_visible("Your report was added to spot 2.")
    expect crew.bo.send(Server.spot_board.all()).map(it => (it.number, it.outcome))
      == [(2, none), (1, some(:fixed))]
    expect crew.spots().map(it => (it.severity, it.due)) == [(:critical, opened.due)]

    afresh = crew.bo.open_tab("/spots/1")
    expect afresh.is_visible("Closed: fixed") and not afresh.is_visible("Record recheck")
  })
}

type Closing = before_the_press | while_it_is_sent

test "any finding that reaches a closed spot is filed at the first press" {
  set_time_limit(2m)
  news = each(News.nothing, :photo, :report(:critical))
  closing = each(Closing.before_the_press, :while_it_is_sent)
  found = each(Severity.minor, :serious, :critical)
  play(() => {
    crew = gather_crew()
    _ = (report_leak(crew.bo, 500, :serious), report_leak(crew.bo, 510, :serious))
    tab = crew.ann.open_tab("/spots/1")
    tab.click(found.label)
    tab.type("Note (optional)", "By the gate.")
    if closing is :while_it_is_sent {
      tab.set_network(:offline)
      tab.click("Record recheck")
    }

    bring_news(crew, news)
    wait(5s)
    crew.close_spot()
    if closing is :before_the_press { tab.click("Record recheck") } else { tab.set_network(:ok) }
    expect becomes_true(20s, () => tab.is_visible("Your report opened spot 2."))
    history = crew.bo.send(Server.spot_board.one(2)).history
    expect history.map(line => (line.author, line.text, line.severity, line.note))
      == [("ann", "Reported a leak at 505 m", some(found), "By the gate.")]
  })
}

test "a form outlasts its spot's closing just if something is entered in it" {
  set_time_limit(2m)
  (found, note) = (each(none, some(Severity.minor)), each("", "Wet again."))
  is_reloaded = each(false, true)
  play(() => {
    crew = gather_crew()
    _ = report_leak(crew.bo, 500, :serious)
    tab = crew.ann.open_tab("/spots/1")
    if found is some(severity) { tab.click(severity.label) }
    tab.type("Note (optional)", "Wet")
    tab.type("Note (optional)", note)
    if is_reloaded { be_away(tab, :reload) }
    crew.close_spot()
    wait(5s)
    is_begun = found is not none or note != ""
    expect tab.is_visible("Record recheck") == is_begun
    if not is_begun { return }
    expect (tab.is_checked("Minor"), tab.value("Note (optional)")) == (found is not none, note)

    // Nor does it go while the note is being rewritten.
    tab.type("Note (optional)", "")
    expect tab.is_visible(will_be_a_report)
  })
}

test "someone who was away when their spot was closed has no form, but their note is quoted" {
  play(() => {
    crew = gather_crew()
    _ = report_leak(crew.bo, 500, :minor)
    tab = crew.ann.open_tab("/spots/1")
    tab.type("Note (optional)", "Wet again.")
    be_away(tab, each(Absence.reload, :back), meanwhile: () => crew.close_spot())
    expect tab.screen().contains("Wet again.") and not tab.is_visible("Record recheck")
  })
}

test "a finding of a closed spot that's off the dike is refused as a report is, and stays" {
  play(() => {
    crew = gather_crew()
    _ = report_leak(crew.bo, 1_300, :minor)
    tab = crew.ann.open_tab("/spots/1")
    tab.click("Critical")
    tab.type("Note (optional)", "Wet again.")
    crew.remove_section(crew.sluice)
    crew.close_spot()
    tab.click("Record recheck")
    expect tab.screen().contains("The dike is 0–1,000 m.") and crew.spots().is_empty()
    expect tab.is_checked("Critical") and tab.value("Note (optional)") == "Wet again."
  })
}

test "a finding of a closed spot doesn't wait for its sender's photo, which stays with that spot" {
  play(() => {
    crew = gather_crew()
    _ = report_leak(crew.bo, 500, :serious)
    tab = crew.ann.open_tab("/spots/1")
    tab.click("Minor")
    crew.close_spot()
    expect becomes_true(5s, () => tab.is_visible(will_be_a_report))
    tab.add_file("leak.png", "image/png", png)
    tab.set_network(:late_request(8s))
    tab.drop_files(css(".history"), ["leak.png"])
    tab.click("Record recheck")
    expect tab.browser_messages().is_empty() and crew.ratings() == ["2: minor, due 13:00"]
    expect not has_photo(crew, 1)
    wait(20s)
    expect has_photo(crew, 1) and not has_photo(crew, 2)
  })
}

fn has_photo(crew: Crew, number: Int) -> Bool {
  crew.bo.send(Server.spot_board.one(number)).history.any(line => line.has_photo)
}
