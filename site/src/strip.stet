// The dike drawn as a strip, with its unseen stretches hatched and a pin on each open spot.
import icons { Icon }
import ../../share/span { Span }
import ../../src/board { SectionView }
import ../../src/spot_board { SpotView }
import ./spot_parts { due_text, spot_title }
import ./strip_layout { lanes, place, row_of, sections_per_row, ticks, width }

// Pins that are closer than this, in percent of the strip, are drawn one above the other.
const pin_gap = 4.5
const pin_gap_on_phone = 11.0

// `sections` are in order along the dike. A long dike goes on over several rows, as a text does.
pub view Strip(sections: [SectionView], spots: [SpotView]) {
  if sections.is_empty() { return }

  per_row = sections_per_row(sections.size)
  starts = sections.chunks(per_row).map(row => Int(row[0].span.from))

  <figure class="strip" aria-label="The dike as a strip">
    for i, row in sections.chunks(per_row) key i {
      <StripRow sections={row} spots={spots.filter(spot => row_of(starts, middle(spot)) == i)}/>
    }
    <Legend/>
  </figure>
}

fn middle(spot: SpotView) -> Int { (spot.from + spot.to) / 2 }

view StripRow(sections: [SectionView], spots: [SpotView]) {
  extent = extent_of(sections, spots) else return

  <div class="strip-row" role="group" aria-label={extent.text()}>
    <Pins extent={extent} spots={spots}/>
    <div class="band">
      for section in sections { <Stretches extent={extent} section={section}/> }
    </div>
    <div class="ruler" aria-hidden="true">
      for meter in ticks(extent) {
        <span style.left="{place(extent, meter)}%">{meter.with_commas()}</span>
      }
    </div>
    if sections.size > 1 { <SectionNames extent={extent} sections={sections}/> }
  </div>
}

// It takes in every spot, even one whose section has been removed.
fn extent_of(sections: [SectionView], spots: [SpotView]) -> Span? {
  var from = (try sections.first()).span.from, to = (try sections.last()).span.to
  for spot in spots { (from, to) = (min(from, spot.from), max(to, spot.to)) }
  Span { from, to }
}

pub view Stretches(extent: Span, section: SectionView) {
  for stretch in section.coverage.stretches key stretch.span.from {
    state = if stretch.is_walked { "walked" } else { "unseen" }
    <span
      class="stretch"
      class.unseen={not stretch.is_walked}
      role="img"
      aria-label="{stretch.span.text()} {state}"
      data-tip="{stretch.span.text()} {state}"
      style.left="{place(extent, stretch.span.from)}%"
      style.width="{width(extent, stretch.span.length())}%"
    ></span>
  }
}

view Pins(extent: Span, spots: [SpotView]) {
  places = spots.map(spot => place(extent, middle(spot)))
  (wide, narrow) = (lanes(places, pin_gap), lanes(places, pin_gap_on_phone))

  <div class="pins" style.--wide={wide.max() else 0} style.--narrow={narrow.max() else 0}>
    for i, spot in spots {
      <span
        class="stem {spot.severity.name}"
        style.left="{places[i]}%"
        style.--wide={wide[i]}
        style.--narrow={narrow[i]}
      >
        <a
          class="pin spot-number"
          class.overdue={spot.is_overdue}
          class.worsening={spot.is_worsening}
          href="/spots/{spot.number}"
          aria-label={pin_label(spot)}
          data-tip={pin_label(spot)}
        >
          "{spot.number}"
          if spot.is_worsening { <Icon name={icons.arrow_up}/> }
        </a>
      </span>
    }
  </div>
}

fn pin_label(spot: SpotView) -> Text {
  trend = if spot.is_worsening { ", worsening" } else { "" }
  "Spot {spot.number}: {spot_title(spot)}, {spot.severity.name}{trend}. {due_text(spot)}"
}

view SectionNames(extent: Span, sections: [SectionView]) {
  <div class="names">
    for section in sections {
      <a
        href="/sections/{section.id}"
        aria-label="Open {section.name}"
        data-tip={section.name}
        style.left="{place(extent, section.span.from)}%"
        style.width="{width(extent, section.span.length())}%"
      >
        <span>{section.name}</span>
      </a>
    }
  </div>
}

view Legend() {
  <figcaption class="legend">
    <span><i class="swatch stretch"></i>"Walked"</span>
    <span><i class="swatch stretch unseen"></i>"Unseen"</span>
    <span><i class="dot minor"></i>"Minor"</span>
    <span><i class="dot serious"></i>"Serious"</span>
    <span><i class="dot critical"></i>"Critical"</span>
    <span><i class="dot overdue"></i>"Overdue"</span>
    <span><Icon name={icons.arrow_up}/>"Worsening"</span>
  </figcaption>
}
