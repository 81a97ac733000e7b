// What the scripts that audit large inputs share.
import series { Place, Stepping }
import tasks

// Each check takes about a second at most. One whose work grew with the square of its input would
// take minutes, so this tells them apart even on a slow machine.
const cpu_limit = 20s

fn at(number: Int) -> Place { :at(number) }
fn itself(place: Int) -> Int { place }

// Every Int is its own place.
pub fn integers() -> Stepping<Int> { Stepping { place_of: at, value_at: itself } }

// Runs a check, and prints how it went. It only passes if it returns true within the limit.
pub fn passes<E: Copy>(title: Str, check: concurrent fn() -> Bool fails E) -> Bool fails E {
  started = Clock.monotonic()
  limits = tasks.Limits { cpu: :total(cpu_limit) }
  is_right = tasks.isolated(limits, check) catch tasks.StopReport(stop) {
    Console.print("{title}: {stop}")
    return false
  }

  verdict = if is_right { "right" } else { "wrong" }
  Console.print("{title}: {verdict} in {Clock.monotonic() - started}")
  is_right
}
