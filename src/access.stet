// Who may do what. Queries and mutations get their rows from these functions, and don't test the
// user themselves.
import calls
import server/backend { User }
import ./roles { Role }
import ./state { Section, State }

pub fn check_may_set_up(user: User) {
  if user.role < Role.staff.rank() { fail calls.forbidden("Only staff can set up the dike.") }
}

// Each section and its id, in order along the dike.
pub fn sections(db: State, _user: User) -> List<(Text, Section)> {
  db.sections.all().to_list().sorted_by(((_, section)) => section.span.from)
}
