// Telling someone what became of their report or recheck.
import router
import widgets/toasts
import ../../src/sightings { Filed }

pub fn show_saved(news: Str, is_old_news: Bool) {
  if is_old_news {
    toasts.show(
      "{news}, but someone has seen it since. Its severity and due time stay as they are."
    )
  } else {
    toasts.show("{news}.", kind: :success)
  }
}

// Tells a report's sender which spot it went to, and takes them there.
pub fn show_filed(filed: Filed) {
  news = if filed.is_new { "opened" } else { "was added to" }
  show_saved("Your report {news} spot {filed.number}", filed.is_old_news)
  router.push("/spots/{filed.number}")
}
