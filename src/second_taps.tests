// On a phone, a second tap lands on whatever has moved under the finger since the first.
import test_tabs { BoundingBox, BrowserTab, css, role }
import server/scenarios { TestClient, wait }
import ./crew { Crew, gather_crew, log_size, logged }
import ./main { play }
import ./patrol
import ./sections { Details }
import ./silence

with scenarios, test_tabs

fn open_phone(person: TestClient, address: Str) -> BrowserTab {
  tab = person.open_tab(address)
  tab.resize(390, 800)
  tab
}

fn tap_twice(tab: BrowserTab, target: Str, gap: Duration) {
  tab.hover(target)  // so that it's in sight
  box = tab.bounding_box(target)
  tab.tap(target)
  wait(gap)
  page = tab.bounding_box(css("html"))
  tab.finger_down(css("html"), box.x + box.width / 2.0 - page.x, box.y + box.height / 2.0 - page.y)
  tab.finger_up()
}

test "a second tap on Ann's \"Heard from\" doesn't check in Bo" {
  set_time_limit(2m)
  play(() => {
    crew = gather_crew()
    crew.ann.send(Server.patrol.claim_section(crew.mill))
    wait(1m)
    crew.bo.send(Server.patrol.claim_section(crew.sluice))
    wait(70m)
    (tab, size) = (open_phone(crew.officer, "/"), log_size(crew.officer))
    heard = ["ann", "bo"].map(name => "patrol, Duty officer for {name}: Heard from {name}")
    tap_twice(tab, "Heard from ann", 700ms)
    expect logged(crew.officer, since: size) == heard[..1]
    expect tab.texts(css(".silence strong")) == ["bo"]
    wait(3s)
    tab.tap("Heard from bo")
    expect logged(crew.officer, since: size) == heard
  })
}

// Ann and Bo are silent. The officer holds a third section, and isn't.
fn silent_crew() -> Crew {
  crew = gather_crew()
  crew.ann.send(Server.patrol.claim_section(crew.mill))
  crew.bo.send(Server.patrol.claim_section(crew.sluice))
  wait(70m)
  weir = crew.officer.send(Server.sections.add(Details { name: "Weir", from: 1_600, to: 2_000 }))
  crew.officer.send(Server.patrol.claim_section(weir))
  crew
}

test "no double tap on a check-in checks in a second person, or gives up a section" {
  set_time_limit(3m)
  (width, gap) = each((390, 700ms), (390, 1_900ms), (1_280, 700ms))
  (button, entry) = each(
    ("Heard from ann", "patrol, Duty officer for ann: Heard from ann"),
    ("Heard from bo", "patrol, Duty officer for bo: Heard from bo"),
    ("Heard from ann in Mill", "patrol, Duty officer for ann: Heard from ann"),
    ("Heard from bo in Sluice", "patrol, Duty officer for bo: Heard from bo"),
    ("I'm OK", "patrol, Duty officer: Checked in: I'm OK"),
  )

  play(() => {
    crew = silent_crew()
    (tab, size) = (crew.officer.open_tab("/"), log_size(crew.officer))
    tab.resize(width, 800)
    tap_twice(tab, button, gap)
    expect Set.of(logged(crew.officer, since: size)).into_list() == [entry]
  })
}

type Leaving = heard_from | checks_in | released

test "an officer's check-ins are disabled for two seconds after anyone leaves the warning" {
  leaving = each(Leaving.heard_from, :checks_in, :released)
  play(() => {
    crew = silent_crew()
    (tab, bo) = (crew.officer.open_tab("/"), crew.bo.open_tab("/"))
    buttons: List<Text> = ["Heard from bo", "Heard from bo in Sluice", "I'm OK"]
    expect buttons.all(button => tab.is_enabled(button))
    match leaving {
      :heard_from => tab.click("Heard from ann")
      :checks_in => crew.ann.send(Server.silence.check_in())
      :released => crew.release(crew.mill)
    }

    // `becomes_true` may notice too late to time this from.
    while tab.texts(css(".silence strong")) != ["bo"] { wait(100ms) }
    for pause in [0s, 1_800ms] {
      wait(pause)
      expect buttons.all(button => tab.is_disabled(button)) and bo.is_enabled("I'm OK")
    }

    wait(200ms)
    expect buttons.all(button => tab.is_enabled(button))
  })
}

// ## Giving up a section

test "a second tap on \"Claim\" doesn't release the section, and \"Release\" asks first" {
  play(() => {
    crew = gather_crew()
    tab = open_phone(crew.ann, each("/", "/sections/{crew.mill}"))
    size = log_size(crew.officer)
    tap_twice(tab, "Claim Mill", 700ms)

    // On the section's screen it lands on her own "I'm OK", which is true of someone who has just
    // claimed it.
    is_on_dike = tab.address() == "/"
    claimed: List<Text> = if is_on_dike {
      ["patrol, ann: Claimed Mill"]
    } else {
      ["patrol, ann: Claimed Mill", "patrol, ann: Checked in: I'm OK"]
    }

    expect logged(crew.officer, since: size) == claimed
    if is_on_dike { tab.click("Cancel") }

    for (answer, holder) in [("Cancel", some("ann")), ("Release", none)] {
      wait(1s)
      tab.tap("Release Mill")
      expect tab.is_visible("Release Mill?")
      wait(1s)
      tab.tap(role(:button, answer))
      expect crew.section(crew.mill).holder?.name == holder
    }

    expect logged(crew.officer, since: size) == claimed + ["patrol, ann: Released Mill"]
  })
}

// The dike's screen scrolls, so its buttons can be at any height.
test "the button that agrees to a release is never where a second tap on \"Release\" would land" {
  set_time_limit(2m)
  play(() => {
    crew = gather_crew()
    crew.ann.send(Server.patrol.claim_section(crew.mill))
    is_on_dike = each(true, false)
    tab = each(copy crew.officer, copy crew.ann)
      .open_tab(if is_on_dike { "/" } else { "/sections/{crew.mill}" })

    for width in [320, 390, 600, 800, 1_000, 1_280] {
      tab.resize(width, 700)
      tab.hover("Release Mill")
      first = tab.bounding_box("Release Mill")
      tab.click("Release Mill")
      second = tab.bounding_box(css(".confirm-buttons .primary"))
      expect not second.overlaps(
        if is_on_dike { BoundingBox { ..first, y: second.y } } else { first }
      )
      wait(1s)
      tab.click("Cancel")
      wait(1s)
    }
  })
}

test "a second tap on the buttons that give a section can't land on a \"Heard from\" behind them" {
  set_time_limit(2m)
  play(() => {
    crew = gather_crew()
    crew.ann.send(Server.patrol.claim_section(crew.mill))
    tab = crew.officer.open_tab("/")
    for width in [320, 390, 600, 800, 1_000, 1_280] {
      tab.resize(width, 700)
      behind = tab.bounding_box("Heard from ann in Mill")
      tab.click("Give Sluice")
      for box in tab.bounding_boxes(css("dialog footer button")) {
        expect not box.overlaps(BoundingBox { ..behind, y: box.y })
      }

      wait(1s)
      tab.click("Cancel")
      wait(1s)
    }
  })
}
