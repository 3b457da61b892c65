// How a trouble spot is worded and listed, wherever it's shown.
import icons { Icon }
import ../../share/span { range_text }
import ../../share/trouble { Severity }
import ../../src/spot_board { SpotView }

// As in "Leak and crack at 480–500 m".
pub fn spot_title(spot: SpotView) -> Text {
  kinds = if spot.kinds is [kind] { kind.label } else { "Leak and crack" }
  "{kinds} at {range_text(spot.from, spot.to)}"
}

pub fn spot_places(spot: SpotView) -> List<Text> {
  if spot.sections.is_empty() { ["Outside any section"] } else { spot.sections }
}

pub fn spot_place(spot: SpotView) -> Text { spot_places(spot).join(" / ") }

pub fn minutes_text(minutes: Int) -> Text {
  match (minutes / 60, minutes % 60) {
    (0, rest) => "{rest} min"
    (hours, 0) => "{hours} h"
    (hours, rest) => "{hours} h {rest} min"
  }
}

pub fn due_text(spot: SpotView) -> Text {
  if spot.outcome is some(outcome) { return outcome.label }
  if not spot.is_overdue { return "Due in {minutes_text(spot.minutes_left)}" }
  if spot.minutes_left == 0 { "Due now" } else { "{minutes_text(-spot.minutes_left)} overdue" }
}

expect [5, 60, 135].map(minutes_text) == ["5 min", "1 h", "2 h 15 min"]

pub view SeverityBadge(severity: Severity) {
  <span class="badge severity {severity.name}">{severity.label}</span>
}

type Badge = severity(Severity) | worsening | own_time(minutes: Int)

fn Badge.text(self) -> Text {
  match self {
    :severity(severity) => severity.label
    :worsening => "Worsening"
    :own_time(minutes) => "Every {minutes_text(minutes)}"
  }
}

fn badges(spot: SpotView) -> List<Badge> {
  var shown: List<Badge> = [:severity(spot.severity)]
  if spot.is_worsening { shown.push(:worsening) }
  if spot.every_minutes is some(minutes) { shown.push(:own_time(minutes)) }
  shown
}

// For a search.
pub fn badge_texts(spot: SpotView) -> List<Text> { badges(spot).map(badge => badge.text()) }

pub view SpotBadges(spot: SpotView) {
  for i, badge in badges(spot) key i {
    match badge {
      :severity(severity) => <SeverityBadge severity={severity}/>
      :worsening => <span class="badge danger worsening">
        <Icon name={icons.trending_up}/>{badge.text()}
      </span>
      :own_time(_) => <span class="badge own-time"><Icon name={icons.timer}/>{badge.text()}</span>
    }
  }
}

pub view SpotList(spots: [SpotView], empty: Str) {
  if spots.is_empty() { <p class="empty">{empty}</p> }
  <ul class="list spots">
    for spot in spots {
      <li class.overdue={spot.is_overdue}>
        <span class="spot-number {spot.severity.name}">"{spot.number}"</span>
        <div>
          <a class="row-title" href="/spots/{spot.number}">{spot_title(spot)}</a>
          <div class="tags"><SpotBadges spot={spot}/><small>{spot_place(spot)}</small></div>
        </div>
        <span class="due">{due_text(spot)}</span>
      </li>
    }
  </ul>
}
