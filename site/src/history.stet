// A spot's history, with its photos.
import icons { Icon }
import locale
import uploads
import extra/zoomable { Zoomable }
import widgets/dialog
import ../../src/logbook { Line }
import ../../src/photos
import ./radio_note { RadioNote }
import ./spot_parts { SeverityBadge }

// This is outside any view, so that an upload goes on when its volunteer walks on to another
// screen.
action add_photo(file: File, spot_number: Int) {
  overlap if running

  _ = await uploads.send(
    file,
    () => await Server.photos.add(spot_number, file),
    group: "{spot_number}",
  )
}

// `total` counts the older lines too.
pub view History(spot_number: Int, lines: [Line], total: Int) {
  <header>
    <h2>"History"</h2>
    <uploads.FileButton
      class="small"
      accept="image/*"
      on.files={for file in value { add_photo(file, spot_number) }}
    >
      <Icon name={icons.camera}/>
      "Add photos"
    </uploads.FileButton>
  </header>
  <uploads.DropZone on.files={for file in value { add_photo(file, spot_number) }}>
    <uploads.UploadList group="{spot_number}"/>
    <ol class="history">
      for line in lines { <HistoryItem line={line}/> }
    </ol>
  </uploads.DropZone>
  if total > lines.size {
    <p class="muted">
      "These are the latest {lines.size.with_commas()} entries. The log's download has all {total.with_commas()}."
    </p>
  }
}

view HistoryItem(line: Line) {
  <li class={line.severity?.name else "unrated"}>
    <div class="tags">
      <strong>{line.text}</strong>
      if line.severity is some(severity) { <SeverityBadge severity={severity}/> }
    </div>
    if not line.note.is_blank() { <p class="note">{line.note}</p> }
    <RadioNote line={line}/>
    if line.has_photo { <Photo line={line}/> }
    <small class="muted">"{line.author}, {locale.date_time(line.at)}"</small>
  </li>
}

// A phone is given no preview, so it only downloads the photos that are asked for.
view Photo(line: Line) {
  live caption = "Added by {line.author}, {locale.date_time(line.at)}"
  var is_open = false

  <button class="plain photo" aria-label="View photo" on.click={@is_open = true}>
    <img class="wide-only" src="/photos/{line.id}" alt="" loading="lazy"/>
    <span class="narrow-only">"Show it"</span>
  </button>
  if @is_open {
    <dialog.Dialog class="photo-dialog" aria-label="Photo" on.close={@is_open = false}>
      <div class="photo-frame">
        <Zoomable label="Photo" fills={true}>
          <img src="/photos/{line.id}" alt={@caption}/>
        </Zoomable>
      </div>
      <div class="row">
        <p class="muted">{@caption}</p>
        <button class="end" on.click={@is_open = false}>"Done"</button>
      </div>
    </dialog.Dialog>
  }
}
