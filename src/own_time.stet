// An officer gives one spot its own time between rechecks.
import calls { Edit }
import server/backend { Tx, User }
import ../share/plan { Minutes }
import ./access
import ./roles { Role }
import ./state { State }

// Saving none clears it.
export mutation update(
  user: User,
  edit db: State,
  edit tx: Tx,
  number: Int,
  change: Edit<Minutes?>,
) -> Minutes? {
  spec known = old db.spots.row(number)
  claim db.spots.differs_only_at(old db.spots, number) and db.plan == old db.plan
  claim if succeeds {
    user.role >= Role.officer.rank()
      and known is some(was)
      and was.outcome is none
      and if result == was.own_minutes {
        db.spots.row(number) == was and db.log.size() == old db.log.size()
      } else {
        db.spots.row(number) == was.with_own_time(result, db.plan.rechecks)
      }
  }

  access.check_is_officer(user, "set or clear a spot's own recheck time")
  saved = access.one_spot(db, user, number)
  if not saved.is_open() {
    fail calls.invalid("Spot {number} is closed. Reopen it to change its recheck time.")
  }

  minutes = change.over(saved.own_minutes)
  text: Text = match (saved.own_minutes, minutes) {
    (none, some(now)) => "Set its own recheck time to {now} min"
    (some(was), some(now)) if was != now => "Changed its own recheck time from {was} to {now} min"
    (some(was), none) => "Cleared its own recheck time of {was} min"
    else => return minutes
  }

  db.spots.put(number, saved.with_own_time(minutes, db.plan.rechecks))
  db.add_to_log(edit tx, :set_own_time(minutes), text, spot_number: number)
  minutes
}
