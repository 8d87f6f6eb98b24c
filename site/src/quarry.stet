// The catalog, which is saved in the browser, and all that follows from it.
import storage
import ./rules/catalog { Status, finds_in }
import ./rules/census { Census }
import ./rules/queue { queue_for }
import ./rules/sample { sample_catalog }
import ./rules/skeletons { skeletons_of }

live saved = storage.slot("catalog", sample_catalog())

pub live name = @saved.value.name
pub live entries = @saved.value.entries()
pub live finds = finds_in(@entries)
pub live census = Census.of(@finds)
pub live skeletons = skeletons_of(@census.herd, @finds)
pub live queue = queue_for(@entries, @finds, @census)

pub fn number_of(id: Int) -> Text { @entries[id].number }

pub fn set_status(number: Str, status: Status) {
  @saved.change(catalog => catalog.set_status(number, status))
}
