// The list of the package's laws, which are all in laws/. A law makes the public calls, and says
// from the user's side what harm they must never do. Laws are only proved. They never run, and
// users can't import them. Stet looks for this file here, under this name.

// A new law about what calls return goes in the one of these that has its subject.
part laws/one_audit
part laws/reasons_and_voids
part laws/mixed_items
part laws/missing_values

// The definitions that those laws are worded in, and the lemmas that they rest on.
part laws/terms
part laws/lemmas

// Two more files are modules of their own, and `stet prove` finds them by itself:
// - laws/value_at_calls.stet, on which places a user's `value_at` is asked about.
// - laws/no_panic_or_hang.stet, which needs a law for each new public call.

import ./series {
  Excuse, Repeat, Report, Series, Span, Status, Stretch, audit_each, indexes_of, places_in,
  places_of, values_of,
}
