// Others may change a spot between when a volunteer chooses what they found, and when they press
// the button. The claims in follow_up.stet only cover the calls that the page then sends.
import test_tabs { BrowserTab }
import server/scenarios { wait }
import ../share/trouble { Severity }
import ./crew { Crew, gather_crew, report_leak }
import ./follow_up { as_now }
import ./main { play }
import ./photos { adding_photo }
import ./spot_board

with scenarios, test_tabs

type News = nothing | photo | report(Severity) | recheck(Severity)

fn bring_news(crew: Crew, news: News) {
  match news {
    :nothing => {}
    :photo => crew.bo.send(adding_photo(1))
    :report(severity) => _ = report_leak(crew.bo, 510, severity)
    :recheck(severity) => crew.bo.send(Server.follow_up.recheck(as_now(crew, 1), severity, ""))
  }

  wait(5s)
}

// The severity of each recheck that Ann has had saved.
fn rechecks_by_ann(crew: Crew) -> List<Severity> {
  history = crew.officer.send(Server.spot_board.one(1)).history
  history.filter(line => line.author == "ann").filter_map(line => line.severity)
}

test "news stops a recheck once, unless that finds the spot worse" {
  set_time_limit(2m)
  news = each(News.nothing, :photo, :report(:minor), :report(:critical), :recheck(:minor))
  found = each(Severity.minor, :serious, :critical)
  play(() => {
    crew = gather_crew()
    _ = report_leak(crew.bo, 500, :serious)
    tab = crew.ann.open_tab("/spots/1")
    tab.click(found.label)
    bring_news(crew, news)
    is_bad_news = found.is_worse_than(crew.spots()[0].severity)

    tab.click("Record recheck")
    if news is not :nothing and not is_bad_news {
      expect rechecks_by_ann(crew).is_empty()
      wait(1s)
      tab.click("Record recheck")
    }

    expect rechecks_by_ann(crew) == [found]
  })
}

// Each of these has the page put back what was entered.
type Absence = reload | back | link

fn come_back(tab: BrowserTab, absence: Absence) {
  match absence {
    :reload => tab.reload()
    :back => tab.back()
    :link => tab.click("Leak at 500–510 m")
  }

  wait(2s)
}

test "a finding outlasts an absence just if there's no news, and its note is never lost" {
  set_time_limit(2m)
  news = each(News.nothing, :photo, :report(:critical), :recheck(:serious))
  absence = each(Absence.reload, :back, :link)
  play(() => {
    crew = gather_crew()
    _ = (report_leak(crew.bo, 500, :serious), report_leak(crew.bo, 510, :serious))
    tab = crew.ann.open_tab("/spots/1")
    tab.click("Minor")
    tab.type("Note (optional)", "Nearly dry.")
    if absence is not :reload { tab.click("Dike") }
    bring_news(crew, news)
    come_back(tab, absence)
    expect tab.screen().contains("Nearly dry.")

    tab.click("Record recheck")
    if news is not :nothing {
      expect rechecks_by_ann(crew).is_empty()
      wait(1s)
      tab.click("Minor")
      tab.click("Record recheck")
    }

    expect rechecks_by_ann(crew) == [:minor]
  })
}
