// What the scripts that audit large inputs share.
import tasks

// Each check takes about a second at most. One whose work grew with the square of its input would
// take minutes, so this tells them apart even on a slow machine.
const cpu_limit = 20s

// How many items or excuses a large input has.
pub const count = 1_000_000

// Visits each number below count once, out of order, as 611_953 shares no factor with count.
pub fn shuffled(index: Int) -> Int { index * 611_953 % count }

// Runs a check, and prints how it went. It only passes if it returns true within the limit.
pub fn passes<E: Copy>(title: Str, check: concurrent fn() -> Bool fails E) -> Bool fails E {
  started = Clock.monotonic()
  limits = tasks.Limits { cpu: :total(cpu_limit) }
  is_right = tasks.isolated(limits, check) catch tasks.StopReport(stop) {
    Console.print("{title}: {stop}")
    return false
  }

  verdict = if is_right { "right" } else { "wrong" }
  Console.print("{title}: {verdict} in {Clock.monotonic() - started}")
  is_right
}

// A script fails unless all of its checks passed.
pub fn exit_code(passed: [Bool]) -> u8 {
  if passed.has(false) { 1 } else { 0 }
}
