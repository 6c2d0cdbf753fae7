import ../helpers/looking { numbers_of }

// The corners of the surface that's drawn around x, as coarsely as it is for the rival.
pub fn outline_near(x: F64, sea: Sea) -> List<F64> {
  numbers_of(crest(sea, x - 100.0, x + 100.0, 22.0))
}
