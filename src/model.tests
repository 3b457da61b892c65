// Plays generated nights on the server and on a plain model of NOTES.md, and compares the board
// after each step. The model mustn't call the server's code, or a slip there would be in both.
import calls { Seen }
import server/scenarios { TestClient, kill, start, wait }
import ../share/plan { Minutes, Plan, Rechecks }
import ../share/trouble { Kind, Severity }
import ./crew { Crew, gather_crew }
import ./follow_up
import ./logbook
import ./main { play }
import ./own_time
import ./patrol
import ./sections
import ./sightings
import ./silence
import ./spot_board
import ./walks
import ./board
import ./news { SeenSpot }

with scenarios

// There are few of each, so that steps often meet. A post is every 20 m. Walks go by those at the
// start of Mill, and reports by those round the end of Sluice.
type Post = Int where 0 <= it <= 6
type Choice = Int where 0 <= it <= 2
type Person = ann | bo | officer

type Place = mill | sluice

// Who enters something, and whom it's for.
table Sender      | by: Person | subject: Person {
  ann             | :ann       | :ann
  bo              | :bo        | :bo
  officer         | :officer   | :officer
  officer_for_ann | :officer   | :ann
  officer_for_bo  | :officer   | :bo
  bo_for_ann      | :bo        | :ann
}

table Age | minutes: Int {
  fresh   | 0
  late    | 10
  stale   | 70
}

// These fall on both sides of the plans' times.
table OwnTime | minutes: Minutes? {
  cleared     | none
  short       | 15
  medium      | 45
  long        | 120
}

type Step =
  | report(Post, Kind, Severity, Sender, Age)
  | recheck(Choice, Severity, Sender, Age)
  | close(Choice, Person)
  | reopen(Choice, Person)
  | set_own_time(Choice, OwnTime, Person)
  | set_plan(Choice)
  | move_end(Choice)
  | claim_section(Place, Person)
  | give(Place, Sender)
  | release(Place, Person)
  | walk(Post, Post, Sender, Age)
  | check_in(Sender)
  | pass_time(Choice)
  | restart

type Night = List<Step> where 30 <= it.size <= 50
type News = List<(Bool, Severity, Age, Choice)> where 10 <= it.size <= 15
type Watch = List<(Bool, Severity, Age, Choice, OwnTime)> where 10 <= it.size <= 15

const names = ["ann", "bo", "Duty officer"]
const pauses = [10m, 20m, 60m]
const ends = [1_560, 1_600, 1_620]

fn position_of(post: Post) -> Int { 1_500 + post * 20 }

const plans = [
  Plan {},
  Plan {
    rechecks: Rechecks { minor: 300, serious: 90, critical: 10 },
    walk_minutes: 30,
    reach: 20,
    check_in_minutes: 20,
  },
  Plan { rechecks: Rechecks { minor: 30, serious: 30, critical: 30 }, walk_minutes: 60, reach: 0 },
]

// `ratings` has each severity that it has had since its clock was last restarted, and when.
data Trouble {
  from: Int,
  to: Int,
  kinds: List<Kind>,
  ratings: List<(Severity, Duration)>,
  seen: List<Duration>,  // by each of its sightings
  due: Duration,
  marked_at: Duration? = none,
  is_open: Bool = true,
  own_minutes: Int? = none,
}

fn Trouble.severity(self) -> Severity { @ratings[@ratings.size - 1].0 }

data Model {
  now: Duration = 0s,
  plan: Plan = Plan {},
  end: Int = 1_600,
  spots: List<Trouble> = [],
  holders: List<Person?> = [none, none],
  starts: List<(Person, Duration)> = [],  // each time that someone went from no section to one
  words: List<(Person, Duration)> = [],
  walks: List<(Int, Int, Duration)> = [],
  entries: Int = 4,  // The officer has entered two sections, and invited two volunteers.
}

fn Model.interval(self, severity: Severity) -> Duration {
  1m * [@plan.rechecks.minor, @plan.rechecks.serious, @plan.rechecks.critical][Int(severity)]
}

// A spot's own time takes the plan's place, but it's still never due later than the plan allows.
fn Model.interval_of(self, index: Int, severity: Severity) -> Duration {
  own = @spots[index].own_minutes else return @interval(severity)
  if 1m * own > @interval(severity) { @interval(severity) } else { 1m * own }
}

// Who takes a step, and how long ago it was seen. The officer takes those that name nobody.
fn Step.source(self) -> (Sender, Age) {
  match self {
    :report(_, _, _, sender, age) | :recheck(_, _, sender, age) => (sender, age)
    :walk(_, _, sender, age) => (sender, age)
    :give(_, sender) | :check_in(sender) => (sender, :fresh)
    :close(_, person) | :reopen(_, person) | :set_own_time(_, _, person) =>
      (Sender.all[Int(person)], :fresh)
    :claim_section(_, person) | :release(_, person) => (Sender.all[Int(person)], :fresh)
    else => (:officer, :fresh)
  }
}

// Returns whether the server has to accept the step.
fn Model.take_step(edit self, step: Step) -> Bool {
  (sender, age) = step.source()
  seen = @now - 1m * age.minutes
  if sender.by != sender.subject and sender.by != :officer { return false }
  match step {
    :report(post, kind, severity, _, _) => if not @report(position_of(post), kind, severity, seen) {
      return false
    }
    :recheck(index, found, _, _) => {
      Trouble { from, to, kinds, is_open, .. } = copy @spots.get(index) else return false
      if is_open {
        @recheck(index, found, seen)
      } else if not @report(from + (to - from) / 2, kinds[0], found, seen) {
        return false
      }
    }
    :close(index, person) => {
      if person != :officer or @spots.get(index)?.is_open != true { return false }
      @spots[index].is_open = false
    }
    :reopen(index, person) => {
      if person != :officer or index >= @spots.size { return false }
      if @spots[index].is_open { return true }
      @spots[index].is_open = true
      @apply_plan()
    }
    :set_own_time(index, time, person) => {
      if person != :officer or @spots.get(index)?.is_open != true { return false }
      if @spots[index].own_minutes == time.minutes { return true }
      @spots[index].own_minutes = time.minutes
      if time is not :cleared { @bring_forward(index) }
    }
    :set_plan(choice) => {
      @plan = plans[choice]
      @apply_plan()
    }
    :move_end(choice) => @end = ends[choice]
    :claim_section(place, person) => {
      if @holders[Int(place)] is some(holder) { return holder == person }
      @hold(place, person)
    }
    :give(place, _) => {
      if sender.by != :officer or @holders[Int(place)] is not none { return false }
      @hold(place, sender.subject)
    }
    :release(place, person) => {
      holder = @holders[Int(place)] else return true
      if person != holder and person != :officer { return false }
      @holders[Int(place)] = none
    }
    :walk(from, to, _, _) => {
      if @holders[0] != sender.subject or from == to { return false }
      @walks.push((20 * min(from, to), 20 * max(from, to), seen))
    }
    :check_in(_) => {}
    :pass_time(choice) => {
      @now += pauses[choice]
      return true
    }
    :restart => return true
  }

  @entries += 1
  @words.push((sender.by, @now))
  if step is not :give(_, _) { @words.push((sender.subject, seen)) }
  true
}

fn Model.hold(edit self, place: Place, person: Person) {
  if not @holders.has(some(person)) { @starts.push((person, @now)) }
  @holders[Int(place)] = person
}

// Returns the index of the spot that a report would join.
fn Model.joined(self, position: Int) -> Int? {
  for distance in 0..=@plan.reach {
    for index, trouble in @spots {
      Trouble { from, to, is_open, .. } = trouble
      if not is_open or position < from - distance or position > to + distance { continue }
      is_short = max(to, position) - min(from, position) <= 4 * @plan.reach
      if distance == 0 or (is_short and position <= @end) { return index }
    }
  }

  none
}

fn Model.report(edit self, position: Int, kind: Kind, severity: Severity, seen: Duration) -> Bool {
  if @joined(position) is some(index) {
    @spots[index].from = min(@spots[index].from, position)
    @spots[index].to = max(@spots[index].to, position)
    @spots[index].seen.push(seen)
    if not @spots[index].kinds.has(kind) { @spots[index].kinds.push(kind) }
    if Int(severity) > Int(@spots[index].severity()) { @worsen(index, severity, seen) }
  } else {
    if position > @end { return false }
    (ratings, due) = ([(severity, seen)], seen + @interval(severity))
    @spots.push(Trouble { from: position, to: position, kinds: [kind], ratings, seen: [seen], due })
  }

  true
}

fn Model.worsen(edit self, index: Int, severity: Severity, seen: Duration) {
  (now, interval) = (@now, @interval_of(index, severity))
  edit trouble = @spots[index]
  trouble.ratings.push((severity, seen))
  trouble.due = min(trouble.due, seen + interval)
  trouble.marked_at = now
}

fn Model.recheck(edit self, index: Int, found: Severity, seen: Duration) {
  @spots[index].seen.push(seen)
  if Int(found) > Int(@spots[index].severity()) { return @worsen(index, found, seen) }
  if @spots[index].seen.any(other => other > seen) { return }
  (planned, interval) = (@interval(found), @interval_of(index, found))
  edit trouble = @spots[index]
  has_held_steady = trouble.marked_at is some(at) and seen - at >= planned
  if found != trouble.severity() or has_held_steady { trouble.marked_at = none }
  trouble.ratings = [(found, seen)]
  trouble.due = seen + interval
}

fn Model.apply_plan(edit self) {
  for index in 0..@spots.size {
    if @spots[index].is_open { @bring_forward(index) }
  }
}

fn Model.bring_forward(edit self, index: Int) {
  deadlines = @spots[index].ratings.map(((severity, at)) => at + @interval_of(index, severity))
  for deadline in deadlines { @spots[index].due = min(@spots[index].due, deadline) }
}

data Listed {
  number: Int,
  extent: (Int, Int),
  kinds: List<Kind>,
  severity: Severity,
  is_overdue: Bool,
  is_worsening: Bool,
  minutes_left: Int,
  cadence: Duration?,
}

fn Model.listed(self) -> List<Listed> {
  open = List.filled_by(@spots.size, i => i).filter(i => @spots[i].is_open)
  by_due = open.sorted_by(i => @spots[i].due).map(i => Listed {
    number: i + 1,
    extent: (@spots[i].from, @spots[i].to),
    kinds: @spots[i].kinds,
    severity: @spots[i].severity(),
    is_overdue: @spots[i].due <= @now,
    is_worsening: @spots[i].marked_at is not none,
    minutes_left: (@spots[i].due - @now).ms().ceil_div(60_000),
    cadence: @spots[i].own_minutes.map(_ => @interval_of(i, @spots[i].severity())),
  })

  overdue = [Severity.critical, :serious, :minor].flat_map(
    severity => by_due.filter(it => it.is_overdue and it.severity == severity)
  )
  overdue + by_due.filter(it => not it.is_overdue)
}

fn Model.walked(self) -> Int {
  counted = @walks.filter(((_, _, at)) => @now - at < 1m * @plan.walk_minutes)
  List.filled_by(1_000, i => i).count(meter => counted.any(((from, to, _)) => from <= meter < to))
}

// Each silent holder's name, how many sections they hold, and the minutes that it has been.
fn Model.silent(self) -> List<(Text, Int, Int)> {
  quiet = Person.all.filter(person => @holders.has(some(person))).map(person => {
    times = (@starts + @words).filter(it => it.0 == person).map(it => it.1)
    (person, @now - (times.max() else panic("they hold a section")))
  })

  quiet
    .filter(it => it.1 >= 1m * @plan.check_in_minutes)
    .sorted_by(it => (-it.1.ms(), @holders[0] != it.0))
    .map(
      ((person, time)) => (
        Text(names[Int(person)]),
        @holders.count(it => it == person),
        time.ms() / 60_000,
      )
    )
}

// Returns whether the server accepted the step. `ids` has each Person's.
fn Crew.take_step(self, step: Step, ids: [Text]) -> Bool {
  (sender, age) = step.source()
  (by, subject_id) =
    ([copy @ann, copy @bo, copy @officer][Int(sender.by)], ids[Int(sender.subject)])
  for_id = if sender.by == sender.subject { none } else { some(subject_id) }
  places = [@mill, @sluice]
  match step {
    :report(post, kind, severity, _, _) => accepts(
      by,
      Server.sightings.report(
        position_of(post),
        kind,
        severity,
        "",
        minutes_ago: age.minutes,
        for_id: for_id,
      ),
    )
    :recheck(index, found, _, _) => accepts(
      by,
      Server.follow_up.recheck(@seen(index), found, "", minutes_ago: age.minutes, for_id: for_id),
    )
    :close(index, _) => accepts(by, Server.follow_up.close(@seen(index), :fixed, ""))
    :reopen(index, _) => accepts(by, Server.follow_up.reopen(@seen(index)))
    :set_own_time(index, time, _) => {
      is_known = index < @officer.send(Server.spot_board.all()).size
      was = if is_known {
        @officer.send(Server.spot_board.one(index + 1)).own_minutes
      } else {
        none
      }

      accepts(by, Server.own_time.update(index + 1, calls.Edit.of(was, time.minutes)))
    }
    :claim_section(place, _) => accepts(by, Server.patrol.claim_section(places[Int(place)]))
    :give(place, _) => accepts(by, Server.patrol.give(places[Int(place)], subject_id))
    :release(place, _) => {
      hold = @section(places[Int(place)]).holder?.hold else return true
      accepts(by, Server.patrol.release(Seen.of(hold)))
    }
    :walk(from, to, _, _) => accepts(
      by,
      Server.walks.record(@mill, from * 20, to * 20, minutes_ago: age.minutes, for_id: for_id),
    )
    :check_in(_) => accepts(by, Server.silence.check_in(for_id: for_id))
    :set_plan(choice) => {
      @set_plan(plans[choice])
      true
    }
    :move_end(choice) => {
      was = copy @officer.send(Server.sections.list())[1].details
      change = calls.Edit.of(was, sections.Details { ..was, to: ends[choice] })
      accepts(@officer, Server.sections.update(@sluice, change))
    }
    :pass_time(choice) => {
      wait(pauses[choice])
      true
    }
    :restart => {
      kill()
      start([])
      true
    }
  }
}

// A 500 isn't a refusal, but a broken rule or a panic.
fn accepts<T: Owned>(person: TestClient, call: calls.ExportCall<T>) -> Bool {
  status = person.post_call(call).status()
  expect status < 500
  status == 200
}

fn Crew.seen(self, index: Int) -> Seen<SeenSpot> {
  number = index + 1
  history_size = @officer.send(Server.logbook.latest()).lines.count(it => it.spot_number == number)
  Seen.of(SeenSpot { number, history_size })
}

test "the server agrees with a plain model of a night's patrol" (night: Night) {
  set_time_limit(2m)
  compare_with_model(night)
}

// A night by itself seldom has a long spot, so these begin with a report at each post in turn.
test "the server agrees with the model once reports have crept along the dike" (night: Night) {
  set_time_limit(2m)
  posts: List<Post> = each([0, 1, 2, 3, 4, 5, 6], [6, 5, 4, 3, 2, 1, 0])
  setup: List<Step> = [:move_end(2), :set_plan(each(0, 1))]
  compare_with_model(
    setup + posts.map(post => Step.report(post, :leak, :minor, :ann, :fresh)) + night[..20]
  )
}

// Nor does it often have several late sightings of one spot.
test "the server agrees with the model when one spot's news comes out of order" (news: News) {
  set_time_limit(2m)
  compare_with_model(news.flat_map(((is_report, severity, age, next)) => {
    sighting: Step = if is_report {
      :report(0, :leak, severity, :officer_for_ann, age)
    } else {
      :recheck(0, severity, :bo, age)
    }

    [sighting, [Step.pass_time(0), :pass_time(1), :set_plan(Int(severity))][next]]
  }))
}

// Nor many changes to one spot's own time. The spot beside it has to stay as it is.
test "the server agrees with the model as one spot's own time comes and goes" (watch: Watch) {
  set_time_limit(2m)
  opening: List<Step> = [
    :report(0, :leak, :minor, :ann, :fresh),
    :report(5, :leak, :serious, :ann, :fresh),
  ]

  compare_with_model(
    opening + watch.flat_map(((is_report, severity, age, next, time)) => {
      sighting: Step = if is_report {
        :report(0, :leak, severity, :ann, age)
      } else {
        :recheck(0, severity, :bo, age)
      }

      pause = [Step.pass_time(0), :pass_time(1), :set_plan(Int(severity))][next]
      [Step.set_own_time(0, time, :officer), pause, sighting]
    })
  )
}

fn compare_with_model(night: [Step]) {
  play(() => {
    crew = gather_crew()
    ids = ["ann", "bo", "admin"].map(name => crew.id(name))
    var model = Model {}
    for step in night {
      model.now += 1ms  // Each step is a little later than the one before it.
      if step is :report(post, _, _, _, _) {
        foretold = crew.ann.send(Server.spot_board.nearby(position_of(post)))
        expect foretold?.number == model.joined(position_of(post)).map(index => index + 1)
      }

      expect crew.take_step(step, ids) == model.take_step(step)

      dike = crew.ann.send(Server.board.dike())
      listed = dike.spots.map(it => Listed {
        number: it.number,
        extent: (it.from, it.to),
        kinds: it.kinds,
        severity: it.severity,
        is_overdue: it.is_overdue,
        is_worsening: it.is_worsening,
        minutes_left: it.minutes_left,
        cadence: it.every_minutes.map(minutes => 1m * minutes),
      })

      expect listed == model.listed()
      expect dike.sections[0].coverage.walked == model.walked()
      expect dike.sections.map(it => it.holder?.name)
        == model.holders.map(holder => holder.map(it => Text(names[Int(it)])))
      silent = crew.bo.send(Server.silence.list())
      expect silent.map(it => (it.name, it.sections.size, it.minutes)) == model.silent()
      expect crew.bo.send(Server.logbook.latest()).total == model.entries
    }
  })
}
