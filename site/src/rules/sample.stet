// An invented quarry for a first visit. Its 200 fragments were broken from nine imaginary animals.
import ./catalog { Catalog }
import ./catalog_csv { read_catalog }

const sample_csv: Str = embed "sample.csv"

pub fn sample_catalog() -> Catalog {
  read_catalog("Cottonwood Wash (sample)", sample_csv) catch _ { panic("the sample can be read") }
}
