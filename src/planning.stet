// The officer says how often the dike is walked and its trouble is rechecked.
import calls { Edit }
import server/backend { Tx, User }
import ../share/plan { Plan, Rechecks }
import ./access
import ./row_rules
import ./spot { Spot }
import ./state { State }

export query current(user: User, db: State) -> Plan {
  access.check_is_officer(user, "set up the dike")
  access.plan(db, user)
}

export query duty_phone(user: User, db: State) -> Text { access.plan(db, user).duty_phone }

// allow(mass-assignment): all of the plan is the officer's to set.
export mutation update(user: User, edit db: State, edit tx: Tx, change: Edit<Plan>) -> Plan {
  access.check_is_officer(user, "change the patrol plan")
  db.plan = change.over(db.plan)
  bring_rechecks_forward(edit db)
  db.add_to_log(edit tx, :set_plan, "Set the plan: {describe(db.plan)}")
  db.plan
}

fn bring_rechecks_forward(edit db: State) {
  claim only_brings_forward(old db, db) and row_rules.are_due_in_time(db)
  claim db.spots.size() == old db.spots.size()

  numbers = db.spots.all_by(it => it.open).keys()
  for at, number in numbers {
    invariant only_brings_forward(old db, db) and db.spots.size() == old db.spots.size()
    invariant every done in numbers[..at] {
      if db.spots.row(done) is some(saved) { row_rules.is_due_in_time(saved, db.plan.rechecks) }
    }

    saved = db.spots.get(number) else continue
    db.spots.put(number, saved.with_plan(db.plan.rechecks))
  }
}

spec fn only_brings_forward(before: State, after: State) -> Bool {
  every number: Int {
    match (before.spots.row(number), after.spots.row(number)) {
      (some(was), some(now)) => now.due <= was.due and now == Spot { ..was, due: now.due }
      (was, now) => was is none and now is none
    }
  }
}

fn describe(plan: Plan) -> Text {
  Plan { dike, duty_phone: phone, rechecks, walk_minutes, reach, check_in_minutes } = plan
  Rechecks { minor, serious, critical } = rechecks
  contact: Text = if phone.is_empty() { "no duty phone" } else { "the duty phone {phone}" }
  "rechecks every {minor}, {serious} and {critical} min, walks count for {walk_minutes} min, "
    + "holders check in every {check_in_minutes} min, "
    + "and reports join within {reach} m. {dike} has {contact}"
}
