// The officer says how often the dike is walked and its trouble is rechecked.
import calls { Edit }
import server/backend { User }
import ../share/plan { Plan }
import ./access
import ./state { State }

export query current(user: User, db: State) -> Plan { access.plan(db, user) }

// allow(mass-assignment): all of the plan is the officer's to set.
export mutation update(user: User, edit db: State, change: Edit<Plan>) -> Plan {
  access.check_is_officer(user, "change the patrol plan")
  db.plan = change.over(db.plan)
  db.plan
}
