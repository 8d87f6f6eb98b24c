// The files that the page hands over.
import browser
import ./quarry
import ./rules/catalog_csv { write_catalog }

pub fn save_catalog() {
  Files.download(File([write_catalog(quarry.entries)], "{quarry.name}.csv"))
}

pub fn save_unreadable_text() {
  Files.download(File([quarry.saved_text()], "unreadable quarry.json"))
}
