// Proves that no query gives away what its caller may not see, even through a count or a refusal.
// Nothing calls this code. src/access.tests tries the same of every route, including the writes.
import calls { CallError }
import error
import server/backend { Now, User }
import server/private_rows { Private }
import ../share/phone { Phone }
import ../share/plan { Plan }
import ../share/span { Meter }
import ./account { Me }
import ./board { Dike, SectionDetail }
import ./logbook { Latest }
import ./planning
import ./profile { Profile }
import ./roles { Role }
import ./sections { ListedSection }
import ./silence { Silent }
import ./spot_board { SpotDetail, SpotView }
import ./state { State }

// Each query that takes a `User`, with its arguments. Add a case for each new one.
// `sightings.radio_sources` has its own claims, since it reads the accounts and not `db`.
pub type Query =
  | me
  | own_profile
  | dike
  | section(id: Text)
  | sections
  | silent
  | spots
  | spot(number: Int)
  | nearby(position: Meter?)
  | log
  | plan
  | duty_phone

type Reply =
  | me(Me)
  | profile(Profile)
  | dike(Dike)
  | section(SectionDetail)
  | sections(List<ListedSection>)
  | silent(List<Silent>)
  | spots(List<SpotView>)
  | spot(SpotDetail)
  | nearby(SpotView?)
  | log(Latest)
  | plan(Plan)
  | duty_phone(Text)
  | refused(CallError)
  | failed(error.Error)

fn reply_to(query: Query, user: User, db: State, now: Now) -> Reply {
  {
    match query {
      :me => Reply.me(account.me(user, db))
      :own_profile => Reply.profile(profile.mine(user, db))
      :dike => Reply.dike(board.dike(user, db, now))
      :section(id) => Reply.section(board.section(user, db, now, id))
      :sections => Reply.sections(sections.list(user, db))
      :silent => Reply.silent(silence.list(user, db, now))
      :spots => Reply.spots(spot_board.all(user, db, now))
      :spot(number) => Reply.spot(spot_board.one(user, db, now, number))
      :nearby(position) => Reply.nearby(spot_board.nearby(user, db, now, position))
      :log => Reply.log(logbook.latest(user, db))
      :plan => Reply.plan(planning.current(user, db))
      :duty_phone => Reply.duty_phone(planning.duty_phone(user, db))
    }
  } catch failure {
    return match failure {
      CallError(refusal) => :refused(refusal)
      error.Error(fault) => :failed(fault)
    }
  }
}

// Setting, changing or clearing someone's number makes no difference to what anyone is sent, apart
// from that person and the officers.
pub fn queries_keep_phone_secret(
  edit db: State,
  query: Query,
  user: User,
  now: Now,
  owner_id: Text,
  other_phone: Phone?,
) -> ProofOnly<Bool> fails nothing {
  claim result

  if may_know_phone(user, owner_id) or query is :dike | :silent { return proof_only(true) }
  before = reply_to(query, user, db, now)
  set_phone(edit db, owner_id, other_phone)
  after = reply_to(query, user, db, now)
  proof_only(identical(before, after))
}

// With these two queries too, that proof would take too long.
pub fn dike_keeps_phone_secret(
  edit db: State,
  user: User,
  now: Now,
  owner_id: Text,
  other_phone: Phone?,
) -> ProofOnly<Bool> fails nothing {
  claim result

  if may_know_phone(user, owner_id) { return proof_only(true) }
  before = reply_to(:dike, user, db, now)
  set_phone(edit db, owner_id, other_phone)
  after = reply_to(:dike, user, db, now)
  proof_only(identical(before, after))
}

pub fn silence_keeps_phone_secret(
  edit db: State,
  user: User,
  now: Now,
  owner_id: Text,
  other_phone: Phone?,
) -> ProofOnly<Bool> fails nothing {
  claim result

  if may_know_phone(user, owner_id) { return proof_only(true) }
  before = reply_to(:silent, user, db, now)
  set_phone(edit db, owner_id, other_phone)
  after = reply_to(:silent, user, db, now)
  proof_only(identical(before, after))
}

fn may_know_phone(user: User, owner_id: Str) -> Bool {
  user.id == owner_id or user.role >= Role.officer.rank()
}

fn set_phone(edit db: State, owner_id: Str, phone: Phone?) {
  match phone {
    some(number) => db.phones.put(owner_id, Private(owner_id, number))
    none => db.phones.remove(owner_id)
  }
}

// Whatever the dike is like, a newcomer gets the same refusal from each query about it.
pub fn newcomer_learns_nothing(
  one: State,
  other: State,
  query: Query,
  user: User,
  now: Now,
) -> ProofOnly<Bool> fails nothing {
  claim result

  if user.role >= Role.volunteer.rank() or query is :me | :own_profile { return proof_only(true) }
  (first, second) = (reply_to(query, user, one, now), reply_to(query, user, other, now))
  proof_only(first is :refused(_) and identical(first, second))
}
