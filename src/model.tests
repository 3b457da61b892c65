// Plays generated nights on the server and on a plain model of NOTES.md, and compares the board
// after each step. The model mustn't call the server's code, or a slip there would be in both.
import calls { Seen }
import server/scenarios { TestClient, kill, start, wait }
import ../share/plan { Plan, Rechecks }
import ../share/trouble { Kind, Severity }
import ./crew { Crew, gather_crew }
import ./follow_up
import ./logbook
import ./main { play }
import ./patrol
import ./sections
import ./sightings
import ./spot_board
import ./walks
import ./board

with scenarios

// There are few of each, so that steps often meet. A post is every 20 m. Walks go by those at the
// start of Mill, and reports by those round the end of Sluice.
type Post = Int where 0 <= it <= 6
type Choice = Int where 0 <= it <= 2
type Person = ann | bo | officer

type Step =
  | report(Post, Kind, Severity)
  | recheck(Choice, Severity)
  | close(Choice, Person)
  | reopen(Choice, Person)
  | set_plan(Choice)
  | move_end(Choice)
  | claim_mill(Person)
  | release_mill(Person)
  | walk(Person, Post, Post)
  | pass_time(Choice)
  | restart

type Night = List<Step> where 30 <= it.size <= 50

const pauses = [10m, 20m, 60m]
const ends = [1_560, 1_600, 1_620]

fn position_of(post: Post) -> Int { 1_500 + post * 20 }

const plans = [
  Plan {},
  Plan {
    rechecks: Rechecks { minor: 300, serious: 90, critical: 10 },
    walk_minutes: 30,
    reach: 20,
  },
  Plan { rechecks: Rechecks { minor: 30, serious: 30, critical: 30 }, walk_minutes: 60, reach: 0 },
]

// `ratings` has each severity that it has had since its clock was last restarted, and when.
data Trouble {
  from: Int,
  to: Int,
  kinds: List<Kind>,
  ratings: List<(Severity, Duration)>,
  due: Duration,
  marked_at: Duration? = none,
  is_open: Bool = true,
}

fn Trouble.severity(self) -> Severity { @ratings[@ratings.size - 1].0 }

data Model {
  now: Duration = 0s,
  plan: Plan = Plan {},
  end: Int = 1_600,
  spots: List<Trouble> = [],
  holder: Person? = none,
  walks: List<(Int, Int, Duration)> = [],
  entries: Int = 4,  // The officer has entered two sections, and invited two volunteers.
}

fn Model.interval(self, severity: Severity) -> Duration {
  1m * [@plan.rechecks.minor, @plan.rechecks.serious, @plan.rechecks.critical][Int(severity)]
}

// Returns whether the server has to accept the step.
fn Model.take_step(edit self, step: Step) -> Bool {
  match step {
    :report(post, kind, severity) => return @report(position_of(post), kind, severity)
    :recheck(index, found) => {
      Trouble { from, to, kinds, is_open, .. } = copy @spots.get(index) else return false
      if not is_open { return @report(from + (to - from) / 2, kinds[0], found) }
      @recheck(index, found)
    }
    :close(index, person) => {
      if person != :officer or @spots.get(index)?.is_open != true { return false }
      @spots[index].is_open = false
    }
    :reopen(index, person) => {
      if person != :officer or index >= @spots.size { return false }
      if @spots[index].is_open { return true }
      @spots[index].is_open = true
      @apply_plan()
    }
    :set_plan(choice) => {
      @plan = plans[choice]
      @apply_plan()
    }
    :move_end(choice) => @end = ends[choice]
    :claim_mill(person) => {
      if @holder is some(holder) { return holder == person }
      @holder = person
    }
    :release_mill(person) => {
      holder = @holder else return true
      if person != holder and person != :officer { return false }
      @holder = none
    }
    :walk(person, from, to) => {
      if @holder != person or from == to { return false }
      @walks.push((20 * min(from, to), 20 * max(from, to), @now))
    }
    :pass_time(choice) => {
      @now += pauses[choice]
      return true
    }
    :restart => return true
  }

  @entries += 1
  true
}

// Returns the index of the spot that a report would join.
fn Model.joined(self, position: Int) -> Int? {
  for distance in 0..=@plan.reach {
    for index, trouble in @spots {
      Trouble { from, to, is_open, .. } = trouble
      if not is_open or position < from - distance or position > to + distance { continue }
      is_short = max(to, position) - min(from, position) <= 4 * @plan.reach
      if distance == 0 or (is_short and position <= @end) { return index }
    }
  }

  none
}

fn Model.report(edit self, position: Int, kind: Kind, severity: Severity) -> Bool {
  if @joined(position) is some(index) {
    @spots[index].from = min(@spots[index].from, position)
    @spots[index].to = max(@spots[index].to, position)
    if not @spots[index].kinds.has(kind) { @spots[index].kinds.push(kind) }
    if Int(severity) > Int(@spots[index].severity()) { @worsen(index, severity) }
  } else {
    if position > @end { return false }
    (ratings, due) = ([(severity, @now)], @now + @interval(severity))
    @spots.push(Trouble { from: position, to: position, kinds: [kind], ratings, due })
  }

  @entries += 1
  true
}

fn Model.worsen(edit self, index: Int, severity: Severity) {
  (now, interval) = (@now, @interval(severity))
  edit trouble = @spots[index]
  trouble.ratings.push((severity, now))
  trouble.due = min(trouble.due, now + interval)
  trouble.marked_at = now
}

fn Model.recheck(edit self, index: Int, found: Severity) {
  if Int(found) > Int(@spots[index].severity()) { return @worsen(index, found) }
  (now, interval) = (@now, @interval(found))
  edit trouble = @spots[index]
  has_held_steady = trouble.marked_at is some(at) and now - at >= interval
  if found != trouble.severity() or has_held_steady { trouble.marked_at = none }
  trouble.ratings = [(found, now)]
  trouble.due = now + interval
}

fn Model.apply_plan(edit self) {
  for index in 0..@spots.size {
    if not @spots[index].is_open { continue }
    deadlines = @spots[index].ratings.map(((severity, at)) => at + @interval(severity))
    for deadline in deadlines { @spots[index].due = min(@spots[index].due, deadline) }
  }
}

data Listed {
  number: Int,
  extent: (Int, Int),
  kinds: List<Kind>,
  severity: Severity,
  is_overdue: Bool,
  is_worsening: Bool,
  minutes_left: Int,
}

fn Model.listed(self) -> List<Listed> {
  open = List.filled_by(@spots.size, i => i).filter(i => @spots[i].is_open)
  by_due = open.sorted_by(i => @spots[i].due).map(i => Listed {
    number: i + 1,
    extent: (@spots[i].from, @spots[i].to),
    kinds: @spots[i].kinds,
    severity: @spots[i].severity(),
    is_overdue: @spots[i].due <= @now,
    is_worsening: @spots[i].marked_at is not none,
    minutes_left: (@spots[i].due - @now).ms().ceil_div(60_000),
  })

  overdue = [Severity.critical, :serious, :minor].flat_map(
    severity => by_due.filter(it => it.is_overdue and it.severity == severity)
  )
  overdue + by_due.filter(it => not it.is_overdue)
}

fn Model.walked(self) -> Int {
  counted = @walks.filter(((_, _, at)) => @now - at < 1m * @plan.walk_minutes)
  List.filled_by(1_000, i => i).count(meter => counted.any(((from, to, _)) => from <= meter < to))
}

// Returns whether the server accepted the step.
fn Crew.take_step(self, step: Step) -> Bool {
  people = [copy @ann, copy @bo, copy @officer]
  match step {
    :report(post, kind, severity) =>
      accepts(@ann, Server.sightings.report(position_of(post), kind, severity, ""))
    :recheck(index, found) => accepts(@bo, Server.follow_up.recheck(@seen(index), found, ""))
    :close(index, person) =>
      accepts(people[Int(person)], Server.follow_up.close(@seen(index), :fixed, ""))
    :reopen(index, person) => accepts(people[Int(person)], Server.follow_up.reopen(@seen(index)))
    :claim_mill(person) => accepts(people[Int(person)], Server.patrol.claim_section(@mill))
    :release_mill(person) => {
      hold = @section(@mill).holder?.hold else return true
      accepts(people[Int(person)], Server.patrol.release(Seen.of(hold)))
    }
    :walk(person, from, to) =>
      accepts(people[Int(person)], Server.walks.record(@mill, from * 20, to * 20))
    :set_plan(choice) => {
      @set_plan(plans[choice])
      true
    }
    :move_end(choice) => {
      was = copy @officer.send(Server.sections.list())[1].details
      change = calls.Edit.of(was, sections.Details { ..was, to: ends[choice] })
      accepts(@officer, Server.sections.update(@sluice, change))
    }
    :pass_time(choice) => {
      wait(pauses[choice])
      true
    }
    :restart => {
      kill()
      start([])
      true
    }
  }
}

// A 500 isn't a refusal, but a broken rule or a panic.
fn accepts<T: Owned>(person: TestClient, call: calls.ExportCall<T>) -> Bool {
  status = person.post_call(call).status()
  expect status < 500
  status == 200
}

fn Crew.seen(self, index: Int) -> Seen<follow_up.SeenSpot> {
  number = index + 1
  history_size = @officer.send(Server.logbook.latest()).lines.count(it => it.spot_number == number)
  Seen.of(follow_up.SeenSpot { number, history_size })
}

test "the server agrees with a plain model of a night's patrol" (night: Night) {
  set_time_limit(2m)
  compare_with_model(night)
}

// A night by itself seldom has a long spot, so these begin with a report at each post in turn.
test "the server agrees with the model once reports have crept along the dike" (night: Night) {
  set_time_limit(2m)
  posts: List<Post> = each([0, 1, 2, 3, 4, 5, 6], [6, 5, 4, 3, 2, 1, 0])
  setup: List<Step> = [:move_end(2), :set_plan(each(0, 1))]
  compare_with_model(setup + posts.map(post => Step.report(post, :leak, :minor)) + night[..20])
}

fn compare_with_model(night: [Step]) {
  play(() => {
    crew = gather_crew()
    var model = Model {}
    for step in night {
      model.now += 1ms  // Each step is a little later than the one before it.
      if step is :report(post, _, _) {
        foretold = crew.ann.send(Server.spot_board.nearby(position_of(post)))
        expect foretold?.number == model.joined(position_of(post)).map(index => index + 1)
      }

      expect crew.take_step(step) == model.take_step(step)

      dike = crew.ann.send(Server.board.dike())
      listed = dike.spots.map(it => Listed {
        number: it.number,
        extent: (it.from, it.to),
        kinds: it.kinds,
        severity: it.severity,
        is_overdue: it.is_overdue,
        is_worsening: it.is_worsening,
        minutes_left: it.minutes_left,
      })

      expect listed == model.listed()
      expect dike.sections[0].coverage.walked == model.walked()
      expect dike.sections[0].holder?.name
        == model.holder.map(it => ["ann", "bo", "Duty officer"][Int(it)])
      expect crew.bo.send(Server.logbook.latest()).total == model.entries
    }
  })
}
