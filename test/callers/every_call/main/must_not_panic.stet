must not panic

part calls, program, values

fn main() { make_every_call() }
