// The first screen, which shows the whole dike.
import ../../src/board { SectionView }
import ./holding { HoldButton, HolderLine }
import ./layout { Shell }
import ./spot_parts { SpotList }

view DikeScreen() at "/" in Shell {
  live dike = await Server.board.dike()

  <h1>{@dike.name}</h1>
  <SpotList spots={@dike.spots} empty="No trouble is open."/>
  <ul class="list">
    for section in @dike.sections { <SectionRow section={section}/> }
  </ul>
}

view SectionRow(section: SectionView) {
  <li class="section-row">
    <div>
      <a href="/sections/{section.id}">{section.name}</a><small>{section.span.text()}</small>
    </div>
    <HolderLine holder={section.holder}/>
    <HoldButton section={section}/>
  </li>
}
