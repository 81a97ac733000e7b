// The stepping that the tests and the timed scripts share, since a script can't import a .tests
// file. Keep the others in helpers.tests. The laws would take a function here that can panic as the
// package's own.
import series { Place, Stepping }

fn at(number: Int) -> Place { :at(number) }
fn itself(place: Int) -> Int { place }

// Every Int is its own place.
pub fn integers() -> Stepping<Int> { Stepping { place_of: at, value_at: itself } }
