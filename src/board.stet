// What the crew sees of the dike.
import server/backend { User }
import ../share/span { Span }
import ./access
import ./account
import ./patrol { SeenHold }
import ./state { Hold, Section, State }

pub data Holder { hold: SeenHold, name: Text, is_me: Bool, may_release: Bool }
pub data SectionView { key id: Text, name: Text, span: Span, holder: Holder? }
pub data Dike { name: Text, sections: List<SectionView> }

export query dike(user: User, db: State) -> Dike {
  Dike {
    name: access.plan(db, user).dike,
    sections: access.sections(db, user).map(((id, section)) => section_view(db, user, id, section)),
  }
}

fn section_view(db: State, user: User, id: Str, section: Section) -> SectionView {
  holder = section.hold.map(hold => holder_view(db, user, id, hold))
  SectionView { id, name: section.name, span: section.span, holder }
}

fn holder_view(db: State, user: User, section_id: Str, hold: Hold) -> Holder {
  Holder {
    hold: SeenHold(section_id, hold),
    name: account.name_of(db, hold.volunteer_id),
    is_me: hold.volunteer_id == user.id,
    may_release: access.may_release(user, hold),
  }
}
