// For values whose stepping functions can't panic. A release proves a claim that nothing calls.

part calls, program, values

fn main() { make_every_call() }

fn audit_never_panics(expected: Series<Value>, items: [Value]) -> Report<Value> {
  claim never panics

  audit(expected, items)
}
