// Keeps the catalog in the browser's storage, which all the tabs share.
//
// A tab usually shows just what's stored. If a save fails, the tab keeps its own catalog, and
// `is_unsaved`. If another tab then saves, this one can't show that without losing its own work,
// so it `has_hidden_save`, and its changes stay in the tab until it overwrites that save.
import storage
import ../rules/catalog { Catalog }
import ../rules/sample { sample }

const storage_key = "catalog"

// `on.outside_change` says that `catalog` has changed, and not by this tab. `on.other_save` says
// that another tab has saved, whether or not this one shows it.
pub helper saved_catalog(on.outside_change, on.other_save) {
  // The page once saved in `:local`. What's there stands in until the first save, and is left as it
  // is.
  live old_slot = storage.slot(storage_key, sample(), on.outside_change: on.outside_change())

  // `:unsent` is the area that outlasts a crash.
  live slot =
    storage.slot(storage_key, @old_slot.value, area: :unsent, on.outside_change: take_other_save())

  pub live catalog = @slot.value
  pub live is_untouched = @slot.found is none and @old_slot.found is none
  pub live is_unreadable = @slot.is_unreadable or (@slot.found is none and @old_slot.is_unreadable)
  pub live is_unsaved = @slot.has_failed

  // After a failed save the slot hears no other tab, so a hidden save is found by watching the
  // text.
  live watcher = storage.watch(storage_key, on.outside_change: catch_up())
  var last_text = stored_text()
  var has_hidden_save = false

  fn take_other_save() {
    on.other_save()
    on.outside_change()
  }

  // Hears of another tab's last save, which this one may have missed.
  pub fn catch_up() {
    @slot.read_again()
    text = stored_text()
    if @is_unsaved and text != @last_text {
      on.other_save()
      @has_hidden_save = true
    }

    @last_text = text
  }

  // Returns true once for each hidden save, so that the member can be told of it.
  pub fn take_hidden_save() -> Bool { replace(edit @has_hidden_save, false) }

  // Changes the newest catalog, and returns what that was. A hidden save is left as it is.
  pub fn change<E>(make_change: pure fn(edit Catalog) fails E) -> ignorable Catalog fails E {
    before = @slot.change(newest => {
      was = copy newest
      make_change(edit newest)
      was
    })

    note_own_save()
    before
  }

  // The same, but it writes over whatever is stored, even a hidden save.
  pub fn overwrite(next: Catalog) -> Catalog {
    before = copy @catalog
    @slot.set(next)
    note_own_save()
    before
  }

  fn note_own_save() {
    if not @is_unsaved { (@last_text, @has_hidden_save) = (stored_text(), false) }
  }
}

fn stored_text() -> Text? { Storage.get(:unsent, storage_key) }

// What's stored, even if it can't be read.
pub fn saved_text() -> Text { stored_text() else Storage.get(:local, storage_key) else "" }
