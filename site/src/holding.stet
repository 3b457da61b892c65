// Who holds a section, and the buttons that claim, give and release it.
import avatar { Avatar }
import calls
import icons { Icon }
import widgets/dialog
import widgets/relative_time { RelativeTime }
import ../../src/board { Holder, SectionView }
import ../../src/patrol
import ../../src/sightings
import ./check_in { HeardFromButton }
import ./crew_choice { CrewChoice }
import ./layout { FormButtons, FormDialog }

pub view HolderLine(holder: Holder?) {
  <div class="holder">
    if holder is some(person) {
      <Avatar name={person.name}/>
      <div>
        <span class="holder-name">
          if person.is_me { "You" } else { {person.name} }
        </span>
        <small>"claimed " <RelativeTime at={person.hold.since} is_past={true}/></small>
      </div>
      if person.phone is some(phone) and not person.is_me {
        <CallButton name={person.name} phone={phone}/>
      }
    } else {
      <span class="holder-name muted">"Nobody on patrol"</span>
    }
  </div>
}

pub view CallButton(name: Str, phone: Str) {
  <a class="button ghost icon" href="tel:{phone}" aria-label="Call {name}" data-tip={phone}>
    <Icon name={icons.phone}/>
  </a>
}

pub view HoldButtons(section: SectionView, is_officer: Bool, is_paused: Bool = false) {
  var is_giving = false

  if section.holder is some(holder) {
    if is_officer and not holder.is_me {
      <HeardFromButton
        person_id={holder.hold.volunteer_id}
        name={holder.name}
        is_paused={is_paused}
        place={section.name}
      />
    }
    if holder.may_release {
      <ReleaseButton section_name={section.name} holder={holder}/>
    }
  } else {
    if is_officer {
      <button class="ghost" aria-label="Give {section.name}" on.click={@is_giving = true}>
        "Give"
      </button>
    }
    <button
      aria-label="Claim {section.name}"
      on.click={await Server.patrol.claim_section(section.id)}
    >
      "Claim"
    </button>
  }
  if @is_giving {
    <GiveDialog section={section} on.close={@is_giving = false}/>
  }
}

view GiveDialog(section: SectionView, on.close) {
  live others = Server.sightings.radio_sources()
  var for_id = ""

  <FormDialog title="Give {section.name} to someone" on.close={on.close()}>
    <form
      class="give-form"
      key={section.id}
      on.submit={
        await Server.patrol.give(section.id, form)
        on.close()
      }
    >
      <CrewChoice
        label="Who will patrol it?"
        blank="Choose someone"
        others={@others else []}
        chosen={edit @for_id}
        name="for_id"
        required
      />
      <FormButtons submit="Give it" on.cancel={on.close()}/>
    </form>
  </FormDialog>
}

view ReleaseButton(section_name: Str, holder: Holder) {
  live decision = calls.deciding_on(holder.hold)
  live question: Text = if holder.is_me {
    "Release {section_name}?"
  } else {
    "Take {section_name} from {holder.name}?"
  }

  live detail = if holder.is_me {
    "You won't be able to record a walk there until you claim it again."
  } else {
    "They won't be able to record a walk there until they claim it again."
  }

  <button
    class="ghost"
    aria-label="Release {section_name}"
    on.click={
      if await dialog.confirm(@question, detail: @detail, accept: "Release") {
        await Server.patrol.release(@decision.seen)
      }
    }
  >
    "Release"
  </button>
}
