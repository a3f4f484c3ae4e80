// The stop of a dialog that previews a change to the whole catalog. A form keeps what was seen
// until it's stopped. A preview mustn't show what's no longer so, and follows another tab at once,
// so it has to remember that there was news.
import ../rules/catalog { Catalog }
import ../rules/notebook { Notebook }
import ../rules/stops { Stop }
import ../store

// Draw the preview from `seen`. `on.news` runs when that has changed, and is given what it was.
pub helper previewed_catalog(stop: Stop, on.news: Notebook) {
  pub var seen = copy store.catalog
  var has_news = false
  var was_stopped = false

  // It says that the preview is up to date, so it goes when there's more news.
  pub live notice: Text? = if @was_stopped and not @has_news { stop.reason() } else { none }

  fn keep_up() {
    if @seen.notebook == store.notebook { return }
    was = replace(edit @seen, copy store.catalog)
    @has_news = true
    on.news(was.notebook)
  }

  task follow_other_tabs {
    restart on store.notebook

    keep_up()
  }

  // Makes the change, unless that's stopped, here or by the store.
  pub fn confirm(change: fn() fails Stop) {
    {
      if @has_news { fail stop }
      change()
    } catch _ {
      keep_up()
      (@has_news, @was_stopped) = (false, true)
    }
  }
}
