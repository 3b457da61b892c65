// What the crew sees of the dike.
import server/backend { Now, User }
import ../share/plan { Minutes }
import ../share/span { Span }
import ./access
import ./account
import ./coverage { Coverage, Pass }
import ./patrol { SeenHold }
import ./records { Hold, Section, Walk }
import ./roles
import ./spot_board { SpotView }
import ./state { State }

pub data Holder { hold: SeenHold, name: Text, phone: Text?, is_me: Bool, may_release: Bool }
pub data SectionView { key id: Text, name: Text, span: Span, holder: Holder?, coverage: Coverage }
pub data Dike { name: Text, walk_minutes: Int, sections: List<SectionView>, spots: List<SpotView> }
pub data WalkView { key id: Text, span: Span, walker: Text, at: Moment, may_take_back: Bool }

// `walks` has those that still count, newest first.
pub data SectionDetail { section: SectionView, walks: List<WalkView>, spots: List<SpotView> }

// Older walks aren't read, so that the work doesn't grow with the dike's history.
const lookback = 48h

// No plan can have a walk count for longer than that.
claim every minutes: Minutes { 1m * minutes <= lookback }

export query dike(user: User, db: State, now: Now) -> Dike {
  claim succeeds == roles.is_crew(user.role)
  claim if succeeds {
    every shown in result.sections { shows_section(shown, db, now) }
  }

  claim if succeeds {
    every id, _ in db.sections.contents() {
      any shown in result.sections { shown.id == id }
    }
  }

  claim if succeeds {
    spot_board.lists_open_spots(result.spots, db, now, none)
      and spot_board.is_urgent_first(result.spots)
  }

  walks = access.walks_since(db, user, now - lookback)
  sections =
    access.sections(db, user).map(((id, saved)) => section_view(db, user, now, id, saved, walks))
  Dike {
    name: db.plan.dike,
    walk_minutes: db.plan.walk_minutes,
    sections,
    spots: spot_board.urgent_first(db, user, now),
  }
}

export query section(user: User, db: State, now: Now, id: Text) -> SectionDetail {
  claim succeeds == (roles.is_crew(user.role) and db.sections.row(id) is not none)
  claim if succeeds {
    result.section.id == id and shows_section(result.section, db, now)
  }

  claim if succeeds {
    spot_board.lists_open_spots(result.spots, db, now, result.section.span)
      and spot_board.is_urgent_first(result.spots)
  }

  saved = access.section(db, user, id)
  walks = access.walks_since(db, user, now - lookback)
  since = db.plan.walks_count_since(now)
  counted = walks.filter(((_, walk)) => walk.at > since and walk.span.overlaps(saved.span))
  SectionDetail {
    section: section_view(db, user, now, id, saved, walks),
    walks: counted.reversed().map(((walk_id, walk)) => walk_view(db, user, walk_id, walk)),
    spots: spot_board.urgent_first(db, user, now, span: saved.span),
  }
}

fn section_view(
  db: State,
  user: User,
  now: Now,
  id: Str,
  saved: Section,
  walks: [(Text, Walk)],
) -> SectionView {
  spec is_as_saved = db.sections.row(id) == saved and has_walks_that_count(walks, db, now)
  claim result.id == id and if is_as_saved { shows_section(result, db, now) }

  passes = walks
    .filter(((_, walk)) => walk.span.overlaps(saved.span))
    .map(((_, walk)) => Pass { span: walk.span, at: walk.at })

  prove every meter in saved.span.from..saved.span.to {
    if is_as_saved {
      coverage.was_walked(meter, passes, db.plan.walks_count_since(now))
        == is_walked(meter, db, now)
    }
  }

  SectionView {
    id,
    name: saved.name,
    span: saved.span,
    holder: saved.hold.map(hold => holder_view(db, user, id, hold)),
    coverage: coverage.survey(saved.span, passes, db.plan.walks_count_since(now)),
  }
}

fn walk_view(db: State, user: User, id: Str, walk: Walk) -> WalkView {
  WalkView {
    id,
    span: walk.span,
    walker: account.name_of(db, walk.walker_id),
    at: walk.at,
    may_take_back: access.may_take_back(user, walk),
  }
}

fn holder_view(db: State, user: User, section_id: Str, hold: Hold) -> Holder {
  Holder {
    hold: SeenHold(section_id, hold),
    name: account.name_of(db, hold.volunteer_id),
    phone: access.phone_of(db, user, hold.volunteer_id),
    is_me: hold.volunteer_id == user.id,
    may_release: access.may_release(user, hold),
  }
}

// ## What the claims say

// This goes by all the saved walks, however old, and not just by those that the board reads.
spec fn is_walked(meter: Int, db: State, now: Moment) -> Bool {
  any _, walk in db.walks.contents() {
    walk.span.from <= meter < walk.span.to and now - walk.at < 1m * db.plan.walk_minutes
  }
}

spec fn has_walks_that_count(walks: [(Text, Walk)], db: State, now: Moment) -> Bool {
  (every found in walks { db.walks.row(found.0) == found.1 })
    and every id, walk in db.walks.contents() {
      if now - walk.at < 1m * db.plan.walk_minutes { walks.has((id, walk)) }
    }
}

spec fn shows_section(shown: SectionView, db: State, now: Moment) -> Bool {
  Span { from, to } = shown.span
  Coverage { stretches, walked, unseen } = shown.coverage
  db.sections.row(shown.id)?.span == shown.span
    and db.sections.row(shown.id)?.hold?.volunteer_id == shown.holder?.hold.volunteer_id
    and walked + unseen == to - from
    and walked == range_list(from, to).count(meter => is_walked(meter, db, now))
    and (stretches.first()?.span.from == from and stretches.last()?.span.to == to)
    and (every i in 1..stretches.size { stretches[i - 1].span.to == stretches[i].span.from })
    and every stretch in stretches {
      every meter in stretch.span.from..stretch.span.to {
        stretch.is_walked == is_walked(meter, db, now)
      }
    }
}
