import test_tabs { css }
import server/scenarios { anonymous, becomes_true, kill, start, wait }
import ./account { joined }
import ./crew { adding_photo, gather_crew, png, report_leak }
import ./main { play }
import ./spot_board

with scenarios

test "a photo lasts through a restart, is only for the crew, and doesn't count as a recheck" {
  play(() => {
    crew = gather_crew()
    _ = report_leak(crew.ann, 500, :serious)
    wait(70m)
    crew.ann.send(adding_photo(1))
    kill()
    start([])
    detail = crew.bo.send(Server.spot_board.one(1))
    expect detail.spot.is_overdue and detail.history.map(line => line.has_photo) == [true, false]

    address: Text = "/photos/{detail.history[0].id}"
    statuses =
      [copy crew.bo, joined("mal"), anonymous()].map(person => person.get(address).status())
    expect statuses == [200, 403, 401]
  })
}

test "a photo has to be a picture, of a spot that exists" {
  play(() => {
    crew = gather_crew()
    _ = report_leak(crew.ann, 500, :serious)
    expect crew.ann.send(adding_photo(1, bytes: "<script>")) fails e and e.kind is :invalid
    expect crew.ann.send(adding_photo(2)) fails e and e.message == "There's no spot 2."
  })
}

test "a volunteer adds a photo, and the officer opens it" with test_tabs {
  play(() => {
    crew = gather_crew()
    _ = report_leak(crew.ann, 500, :serious)
    (ann, office) = (crew.ann.open_tab("/spots/1"), crew.officer.open_tab("/spots/1"))
    ann.add_file("leak.png", "image/png", png)
    ann.drop_files(css(".history"), ["leak.png"])
    expect becomes_true(5s, () => office.is_visible("View photo"))
    wait(1s)
    office.click("View photo")
    photo_id = crew.ann.send(Server.spot_board.one(1)).history[0].id
    expect office.attribute(css("dialog img"), "src") == "/photos/{photo_id}"
  })
}

test "a critical recheck doesn't wait for its sender's photo to finish uploading" with test_tabs {
  play(() => {
    crew = gather_crew()
    _ = report_leak(crew.ann, 500, :minor)
    tab = crew.ann.open_tab("/spots/1")
    tab.add_file("leak.png", "image/png", png)
    tab.set_network(:late_request(8s))
    tab.drop_files(css(".history"), ["leak.png"])
    tab.click("Critical")
    tab.click("Record recheck")
    expect crew.spots().map(it => it.severity) == [:critical]
    expect becomes_true(20s, () => tab.is_visible("View photo"))
  })
}

test "a milder recheck or a closing asks first if its sender's photo is still uploading"
    with test_tabs {
  play(() => {
    crew = gather_crew()
    _ = report_leak(crew.ann, 500, :serious)
    tab = crew.officer.open_tab("/spots/1")
    tab.add_file("leak.png", "image/png", png)
    tab.set_network(:late_request(8s))
    tab.drop_files(css(".history"), ["leak.png"])
    (first, second) = each(("Minor", "Record recheck"), ("Close spot", "Close it"))
    tab.click(first)
    wait(1s)
    tab.click(second)
    expect tab.browser_messages().size == 1 and crew.spots().map(it => it.severity) == [:serious]

    // The photo is their own, so it isn't news.
    wait(20s)
    tab.click(second)
    expect tab.is_visible("View photo") and not crew.spots().any(it => it.severity is :serious)
  })
}
