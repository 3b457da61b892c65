// One section, where its holder records their walks.
import widgets/dialog
import widgets/relative_time { RelativeTime }
import widgets/toasts
import ../../share/span { Meter, meters }
import ../../src/account
import ../../src/board { Holder, SectionView, WalkView }
import ../../src/coverage { Stretch }
import ../../src/walks
import ./check_in { OkButton }
import ./holding { HoldButtons, HolderLine }
import ./layout { NumberField, Shell }
import ./sending { CountingNotice, MinutesAgoField, sender }
import ./spot_parts { SpotList }
import ./strip { Strip }

view SectionScreen(id: Text) at "/sections/{id}" in Shell {
  // This isn't in `routes.drawn_queries`, so the form never shows before its script has come.
  live detail = await Server.board.section(id)
  live me = await Server.account.me()
  live section = @detail.section

  // A walk that an officer has begun to enter stays that person's, even if the section changes
  // hands.
  var begun_for: Holder? = none
  live walker = if @me.is_officer and @begun_for is not none { @begun_for } else { @section.holder }

  <title>{@section.name}</title>
  <header>
    <hgroup><h1>{@section.name}</h1><p>{@section.span.text()}</p></hgroup>
    <div class="row">
      <HolderLine holder={@section.holder}/>
      if @section.holder?.is_me == true { <OkButton/> }
      <HoldButtons section={@section} is_officer={@me.is_officer}/>
    </div>
  </header>
  <Strip sections={[@section]} spots={@detail.spots}/>
  <dl class="stats three">
    <div><dt>"Walked"</dt><dd>{meters(@section.coverage.walked)}</dd></div>
    <div><dt>"Unseen"</dt><dd>{meters(@section.coverage.unseen)}</dd></div>
    <div><dt>"Length"</dt><dd>{meters(@section.span.length())}</dd></div>
  </dl>
  <div class="columns halves">
    <section>
      <h2>"Record a walk"</h2>
      match @walker {
        some(holder) if holder.is_me or @me.is_officer => <WalkForm
          key={holder.hold.volunteer_id}
          section={@section}
          walker={holder}
          begun_for={edit @begun_for}
        />
        some(holder) => <p class="empty">
          "{holder.name} holds this section, and records its walks."
        </p>
        none => <p class="empty">"Claim this section to record a walk in it."</p>
      }
    </section>
    <section>
      <header>
        <h2>"Trouble here"</h2><a class="button small" href="/report">"Report trouble"</a>
      </header>
      <SpotList spots={@detail.spots} empty="No trouble is open in this section."/>
    </section>
  </div>
  <div class="columns halves">
    <section>
      <h2>"Stretches"</h2>
      <ul class="list stretches">
        for stretch in @section.coverage.stretches key stretch.span.from {
          <StretchRow stretch={stretch}/>
        }
      </ul>
    </section>
    <section>
      <h2>"Walks that still count"</h2>
      if @detail.walks.is_empty() { <p class="empty">"Nobody has walked here lately."</p> }
      <ul class="list walks">
        for walk in @detail.walks { <WalkRow walk={walk}/> }
      </ul>
    </section>
  </div>
}

// The fields start blank, so that a stray tap can't mark a whole section as seen.
view WalkForm(section: SectionView, walker: Holder, edit begun_for: Holder?) {
  var from: Meter? = none
  var to: Meter? = none
  live sending = sender()
  live walker_id = walker.hold.volunteer_id
  live whose = if walker.is_me { "Your" } else { "{walker.name}'s" }

  task follow_entries {
    restart on @from, @to, @sending.has_minutes

    is_begun = @from is not none or @to is not none or @sending.has_minutes
    @begun_for = if is_begun { some(walker) } else { none }
  }

  // allow(unchecked-edit): a walk is always new, and the server checks whom it's for.
  <form
    key={(section.id, @walker_id)}
    on.reset={(@from, @to) = (none, none)}
    on.submit={
      sent = await @sending.record_walk(section.id, form)
      if sent is not none { toasts.show("{@whose} walk is recorded.", kind: :success) }
      form.reset()
    }
  >
    <input type="hidden" name="for_id" value={@walker_id}/>
    if section.holder?.hold.volunteer_id != @walker_id {
      <p class="alert warning" role="alert">
        <span>"{@whose} hold on this section has ended, so this walk can't be recorded."</span>
        <button type="button" class="small" on.click={form.reset()}>"Start over"</button>
      </p>
    } else if walker.is_me {
      <p class="muted">"Enter only the meters that you have seen for yourself."</p>
    } else {
      <p class="muted">
        "This will be "
        <strong>"{@whose} walk"</strong>
        ". Enter only the meters that they have seen."
      </p>
    }
    <div class="fields">
      <NumberField label="From" unit="m" name="from" value={edit @from}/>
      <NumberField label="To" unit="m" name="to" value={edit @to}/>
      <MinutesAgoField sending={@sending}/>
    </div>
    <CountingNotice sending={@sending}/>
    <footer>
      <button type="button" on.click={(@from, @to) = (section.span.from, section.span.to)}>
        "Whole section"
      </button>
      <button class="primary">"Record walk"</button>
    </footer>
  </form>
}

view StretchRow(stretch: Stretch) {
  <li>
    <div>
      <strong>{stretch.span.text()}</strong>
      <small>
        if stretch.last_walked is some(at) {
          "Last walked " <RelativeTime at={at} is_past={true}/>
        } else {
          "No walk in the last two days"
        }
      </small>
    </div>
    if stretch.is_walked {
      <span class="status success">"Walked"</span>
    } else {
      <span class="status warning">"Unseen"</span>
    }
  </li>
}

view WalkRow(walk: WalkView) {
  <li>
    <div>
      <strong>{walk.span.text()}</strong>
      <small>"{walk.walker}, " <RelativeTime at={walk.at} is_past={true}/></small>
    </div>
    if walk.may_take_back {
      <button
        class="ghost small"
        aria-label="Take back {walk.span.text()}"
        on.click={
          detail = "Its meters will no longer count as walked, unless another walk covers them."
          if await dialog.confirm("Take back this walk?", detail: detail, accept: "Take it back") {
            await Server.walks.take_back(walk.id)
          }
        }
      >
        "Take back"
      </button>
    }
  </li>
}
