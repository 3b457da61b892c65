// The page's part in stopping a recheck or a closing for news. The server's is in src/news.stet.
import calls { CallError, Seen }
import ../../src/news { SeenSpot }

// The spot as a person is known to have seen it, from which the server tells whether there's news.
// What's drawn may not have been read, so this only moves on once they've been refused for news.
// `calls.deciding_on(shown)` won't do, since it misses whatever comes with a save or a sign-in.
pub helper known_spot(shown: SeenSpot) {
  var known = shown
  var refusals = 0

  // allow(unchecked-edit): a refresh doesn't change it.
  pub live seen = Seen.of(@known)

  pub fn note_refusal(error: CallError) {
    if error.code == "news" { @refusals += 1 }
  }

  // The news may have come with the refusal, and a handler only has `shown` as it was at the press.
  task catch_up {
    restart on @refusals

    @known = shown
  }
}
