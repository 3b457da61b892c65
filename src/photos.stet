// Photos of a spot. Each is an entry in its history, and only the crew can fetch one.
import calls
import server/backend { After, Request, Tx, User }
import server/backend_uploads { SavedFile }
import server/http
import ./access
import ./state { database, State }

data NewPhoto { spot_number: Int, photo: calls.Upload<15_000_000> }

// A photo isn't a sighting, so it changes neither the spot's severity nor its recheck.
NewPhoto is backend_uploads.Change {
  fn save(self, user: User, edit db: State, edit tx: Tx, file: SavedFile) {
    _ = access.one_spot(db, user, @spot_number)
    if not file.is_picture() {
      fail calls.invalid("That isn't a JPEG, PNG, WebP or GIF picture.")
    }

    db.add_to_log(edit tx, :added_photo, "Added a photo", spot_number: @spot_number, photo: file)
  }
}

// It goes in the background, so that a slow upload never holds up a report.
export mutation add(
  user: User,
  spot_number: Int,
  photo: calls.Upload<15_000_000>,
) -> After<NewPhoto, ()> {
  run in background

  access.check_is_crew(user)
  After(NewPhoto { spot_number, photo })
}

pub fn send(caller: http.SignedIn<Text>, edit out: http.Stream, request: Request, id: Str) {
  folder = database.upload_folder()
  backend_uploads.send(request, caller, database.state(), folder, edit out, (db, user) => {
    access.photo(db, user, id)
  })
}
