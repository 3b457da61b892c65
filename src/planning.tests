import json
import test_tabs { css }
import server/scenarios
import ./account { signed_in }
import ./main { play }
import ./people { invited }

with scenarios

test "an officer changes the plan, but can't have worse trouble rechecked less often"
    with test_tabs {
  play(() => {
    officer = signed_in("admin")
    tab = officer.open_tab("/setup")
    tab.type("Name of the dike", "Elbe dike")
    tab.type("Critical", "90")
    tab.click("Save the plan")
    expect tab.has_text(css("main"), "Worse trouble has to be rechecked at least as often")
    expect officer.send(Server.planning.current()) == Plan {}

    tab.type("Serious", "100")
    tab.type("A walk counts for", "180")
    tab.type("Join reports within", "10")
    tab.click("Save the plan")
    rechecks = Rechecks { minor: 240, serious: 100, critical: 90 }
    expect officer.send(Server.planning.current())
      == Plan { dike: "Elbe dike", rechecks, walk_minutes: 180, reach: 10 }
  })
}

test "a plan that was edited on an old screen doesn't undo another officer's change" {
  play(() => {
    officer = signed_in("admin")
    _ = officer.send(Server.planning.update(Edit.of(Plan {}, Plan { reach: 10 })))
    late = Server.planning.update(Edit.of(Plan {}, Plan { walk_minutes: 60 }))
    expect officer.send(late) fails e and e.code == "changed_elsewhere"
    expect officer.send(Server.planning.current()) == Plan { reach: 10 }
  })
}

test "a volunteer who opens the setup is told that it's for officers" with test_tabs {
  play(() => {
    tab = invited("ann").0.open_tab("/setup")
    expect tab.is_visible("Only a duty officer can set up the dike.")
      and not tab.is_visible("Setup")
  })
}

// This finds the settings by itself, so it covers one that's added later.
fn settings_in(tree: json.Tree) -> List<Text> {
  match tree {
    :object(members) => members.values.flat_map(settings_in)
    :text(text) => [text]
    else => [json.encode(tree)]
  }
}

test "the log's words for a plan have every one of its settings" (plan: Plan) {
  for setting in settings_in(json.decode<json.Tree>(json.encode(plan))) {
    expect describe(plan).contains(setting)
  }
}
