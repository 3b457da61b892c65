// Noticing that a spot's history has grown since someone looked at it.
import calls { Seen }
import server/backend { User }
import ./state { State }

// A spot as someone saw it. Its history gets an entry whenever anyone does anything to it.
pub data SeenSpot { number: Int, history_size: Size }

pub fn SeenSpot.new(db: State, number: Int) -> SeenSpot {
  SeenSpot { number, history_size: db.log.count_by(it => it.spot, number) }
}

const read_it_first =
  "There's news of this spot since you opened it. Read its history, and try again."

// For a recheck or a closing, which could bury someone else's warning. The page's `known_spot`
// keeps `seen` as it was when the screen opened, so one's own saves since then have to be let off.
pub fn check_no_news(db: State, user: User, seen: SeenSpot) {
  added = SeenSpot(db, seen.number).history_size - seen.history_size
  if added < 0 or not are_latest_own(db, user, seen.number, added) {
    fail calls.invalid(read_it_first).with_code("news")
  }
}

// For a reopening, which buries nothing, so Stet's usual check is enough. That can miss news which
// came with a save or a sign-in, and it counts one's own entry from another device.
pub fn check_unchanged(db: State, seen: Seen<SeenSpot>) {
  seen.check_unchanged(SeenSpot(db, seen.value.number), message: read_it_first)
}

// Whether `user` added each of the latest `count` entries about one spot.
fn are_latest_own(db: State, user: User, number: Int, count: Int) -> Bool {
  for row in db.log.all_with_key(it => it.spot, number).reversed().limit(count) {
    if row.value().author_id != user.id { return false }
  }

  true
}
