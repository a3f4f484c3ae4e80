// The catalog that the page shows, which is kept in the browser.
import storage
import ./rules/sample { sample }

live saved = storage.slot("catalog", sample())

pub live catalog = @saved.value
pub live notebook = @catalog.notebook
