// The first screen, which shows the whole dike and what needs doing.
import icons { Icon }
import ../../share/span { meters }
import ../../src/account
import ../../src/board { Dike, SectionView }
import ../../src/people
import ../../src/silence
import ./check_in { OkButton }
import ./holding { HoldButtons, HolderLine }
import ./layout { RefreshWhileHidden, Shell }
import ./silence_warning { SilenceWarning, check_in_pause }
import ./spot_parts { SpotList, minutes_text }
import ./strip { Stretches, Strip }

view DikeScreen() at "/" in Shell {
  live dike = await Server.board.dike()
  live me = await Server.account.me()
  live silent = await Server.silence.list()
  live pause = check_in_pause(@silent)
  live is_paused = @me.is_officer and @pause.is_on  // Nobody else can check in another person.
  live own_sections = @dike.sections.filter(section => section.holder?.is_me == true)
  live overdue = @dike.spots.count(spot => spot.is_overdue)

  // The title counts what's overdue, so it has to keep up while the officer works in another tab.
  <RefreshWhileHidden/>
  <title>
    if @overdue > 0 { "({@overdue} overdue) {@dike.name}" } else { "{@dike.name}" }
  </title>
  <header>
    <hgroup>
      <h1>{@dike.name}</h1>
      <p>"A stretch is unseen once nobody has walked it for {minutes_text(@dike.walk_minutes)}."</p>
    </hgroup>
    <a class="button primary wide-only" href="/report">
      <Icon name={icons.triangle_alert}/>"Report trouble"
    </a>
  </header>
  if @dike.sections.is_empty() { <NoSections is_officer={@me.is_officer}/> }
  <SilenceWarning silent={@silent} is_officer={@me.is_officer} is_paused={@is_paused}/>
  if @me.is_officer { <WaitingNotice/> }
  for index, section in @own_sections {
    <OwnSection section={section} is_first={index == 0} is_paused={@is_paused}/>
  }
  <Strip sections={@dike.sections} spots={@dike.spots}/>
  if not @dike.sections.is_empty() { <Figures dike={@dike}/> }
  <div class="columns halves">
    <section>
      <h2>"Rechecks"</h2>
      <SpotList spots={@dike.spots} empty="No trouble is open."/>
    </section>
    if not @dike.sections.is_empty() {
      <section>
        <h2>"Sections"</h2>
        <ul class="list">
          for section in @dike.sections {
            <SectionRow section={section} is_officer={@me.is_officer} is_paused={@is_paused}/>
          }
        </ul>
      </section>
    }
  </div>
}

view NoSections(is_officer: Bool) {
  <div class="empty">
    <p>"The dike has no sections yet."</p>
    if is_officer {
      <a class="button" href="/setup">"Enter its sections"</a>
    } else {
      <p>"They'll show here as soon as a duty officer has entered them."</p>
    }
  </div>
}

view WaitingNotice() {
  live waiting = Server.people.waiting_count()

  if @waiting is some(count) and count > 0 {
    <p class="alert waiting">
      <Icon name={icons.user_plus}/>
      <a href="/people">"{count.with_noun("person is", "people are")} waiting to be let in."</a>
    </p>
  }
}

view OwnSection(section: SectionView, is_first: Bool, is_paused: Bool) {
  <div class="own-section">
    <Icon name={icons.footprints}/>
    <p><strong>"You're patrolling {section.name}."</strong>" {unseen_text(section)}."</p>
    <div class="row">
      if is_first { <OkButton is_paused={is_paused}/> }
      <a class="button" href="/sections/{section.id}" aria-label="Record a walk in {section.name}">
        "Record a walk"
      </a>
    </div>
  </div>
}

fn unseen_text(section: SectionView) -> Text {
  if section.coverage.unseen == 0 {
    "All walked"
  } else {
    "{meters(section.coverage.unseen)} unseen"
  }
}

view Figures(dike: Dike) {
  walked = dike.sections.sum(section => section.coverage.walked)
  unseen = dike.sections.sum(section => section.coverage.unseen)
  overdue = dike.spots.count(spot => spot.is_overdue)
  worsening = dike.spots.count(spot => spot.is_worsening)
  critical = dike.spots.count(spot => spot.severity is :critical)
  held = dike.sections.count(section => section.holder is not none)

  <dl class="stats figures">
    <div>
      <dt>"Overdue rechecks"</dt>
      <dd class.danger={overdue > 0}>"{overdue}"</dd>
      <dd>"of {dike.spots.size.with_noun("open spot", "open spots")}"</dd>
    </div>
    <div>
      <dt>"Worsening spots"</dt>
      <dd class.danger={worsening > 0}>"{worsening}"</dd>
      <dd>"{critical.with_noun("spot is", "spots are")} critical"</dd>
    </div>
    <div>
      <dt>"Unseen"</dt>
      <dd class.warning={unseen > 0}>{meters(unseen)}</dd>
      <dd>"{meters(walked)} walked"</dd>
    </div>
    <div>
      <dt>"Sections held"</dt>
      <dd>"{held} of {dike.sections.size}"</dd>
      <dd>"{dike.sections.size - held} free to claim"</dd>
    </div>
  </dl>
}

view SectionRow(section: SectionView, is_officer: Bool, is_paused: Bool) {
  <li class="section-row">
    <div>
      <a class="row-title" href="/sections/{section.id}">{section.name}</a>
      <div class="mini-band" aria-hidden="true">
        <Stretches extent={section.span} section={section}/>
      </div>
      <small>"{section.span.text()} · {unseen_text(section)}"</small>
    </div>
    <HolderLine holder={section.holder}/>
    <div class="hold-buttons">
      <HoldButtons section={section} is_officer={is_officer} is_paused={is_paused}/>
    </div>
  </li>
}
