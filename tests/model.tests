// Compares the package with a model that visits every expected value, and knows nothing of places.
import series {
  Breach, ExcuseKind, Explanation, IdleExcuse, Repeat, Series, Span, Status, Stray, Stretch, Total,
  WrongSeries,
}
import ./helpers { multiples_of }
import ./whole_numbers { integers }

// With so few numbers, items and excuses often meet.
type Number = Int where -12 <= it <= 12
type Step = Int where 1 <= it <= 3
type Range = (Number, Number)

table Reason | wording: Str {
  unstated   | ""
  strike     | "strike"
  flood      | "flood"
}

data ModelExcuse { range: Range, kind: ExcuseKind = :plain, reason: Reason = :unstated }
data Model { step: Step, bounds: Range, excuses: List<ModelExcuse>, items: List<Int> }
data ModelStretch { status: Status, first: Int, last: Int, size: i128 }

fn covers(range: Range, value: Int) -> Bool { range.0 <= value <= range.1 }

fn Model.values(self) -> List<Int> {
  List.filled_by(25, i => i - 12).filter(value => value % @step == 0 and covers(@bounds, value))
}

fn Model.status(self, value: Int) -> Status {
  if @items.has(value) { return :present }
  if @excuses.any(excuse => covers(excuse.range, value)) { :excused } else { :missing }
}

fn Model.missing_values(self) -> List<Int> { @values().filter(value => @status(value) == :missing) }

// Two steps give a value the same number only if it's 0.
fn Model.accepts_report_of(self, other: Model) -> Bool {
  @values() == other.values() and (@step == other.step or @values().all(value => value == 0))
}

fn Model.stretches(self) -> List<ModelStretch> {
  values = @values()
  values.chunks_by(value => @status(value)).map(same => ModelStretch {
    status: @status(same[0]),
    first: same[0],
    last: same[same.size - 1],
    size: same.size,
  })
}

fn Model.indexes_of(self, value: Int) -> List<Size> {
  var indexes = List<Size>()
  for index, item in @items {
    if item == value { indexes.push(index) }
  }

  indexes
}

fn Model.repeats(self) -> List<Repeat<Int>> {
  var repeats = List<Repeat<Int>>()
  for value in @values() {
    indexes = @indexes_of(value)
    if indexes.size > 1 { repeats.push(Repeat { value, indexes }) }
  }

  repeats
}

fn Model.strays(self) -> List<Stray<Int>> {
  var strays = List<Stray<Int>>()
  for index, value in @items {
    if value % @step != 0 {
      strays.push(Stray { value, index, reason: :off_step })
    } else if not covers(@bounds, value) {
      strays.push(Stray { value, index, reason: :out_of_bounds })
    }
  }

  strays
}

// The number of the last void that covers the value, or else of the last plain excuse that does.
fn Model.governor(self, value: Int) -> Int? {
  @excuses.find_last_where(excuse => excuse.kind == :void and covers(excuse.range, value))
    else @excuses.find_last_where(excuse => covers(excuse.range, value))
}

// The kind and the reason that govern the value, if it's excused.
fn Model.why(self, value: Int) -> (ExcuseKind, Reason)? {
  if @items.has(value) { return none }
  excuse = @excuses[try @governor(value)]
  (excuse.kind, excuse.reason)
}

fn Model.explanations(self) -> List<Explanation<Int>> {
  values = @values()
  var explanations = List<Explanation<Int>>()
  for same in values.chunks_by(value => @why(value)) {
    (first, last) = (same[0], same[same.size - 1])
    if @why(first) is some((kind, reason)) {
      places = Span { first: first / @step, last: last / @step }
      explanations.push(Explanation { kind, reason: reason.wording, first, last, places })
    }
  }

  explanations
}

fn Model.totals(self) -> List<Total> {
  reasons = @values().filter_map(value => @why(value)).map(why => why.1)
  var totals = List<Total>()
  for reason in reasons {
    count = reasons.count(other => other == reason)
    totals.push_unique(Total { reason: reason.wording, count })
  }

  totals
}

fn Model.breaches(self) -> List<Breach<Int>> {
  var breaches = List<Breach<Int>>()
  for value in @values() {
    if @items.has(value) and @governor(value) is some(number) and @excuses[number].kind == :void {
      reason = @excuses[number].reason.wording
      breaches.push(Breach { value, indexes: @indexes_of(value), number, reason })
    }
  }

  breaches
}

fn Model.idle_excuses(self) -> List<IdleExcuse> {
  var idle = List<IdleExcuse>()
  for number, excuse in @excuses {
    covered = @values().filter(value => covers(excuse.range, value))
    is_idle = match excuse.kind {
      :plain => covered.all(value => @items.has(value))
      :void => covered.is_empty()
    }

    if is_idle {
      idle.push(IdleExcuse { number, kind: excuse.kind, reason: excuse.reason.wording })
    }
  }

  idle
}

fn Model.is_clean(self) -> Bool {
  @items.all(item => @values().has(item) and @items.count(other => other == item) == 1)
    and @values().all(value => @status(value) != :missing)
    and @breaches().is_empty()
}

fn forward(range: Range) -> Range {
  if range.0 <= range.1 { range } else { (range.1, range.0) }
}

fn modeled(stretch: Stretch<Int>) -> ModelStretch {
  ModelStretch {
    status: stretch.status,
    first: stretch.first,
    last: stretch.last,
    size: stretch.size(),
  }
}

fn give(edit expected: Series<Int>, excuse: ModelExcuse, offset: Int = 0) {
  (first, last) = excuse.range
  match (excuse.kind, excuse.reason) {
    (:plain, :unstated) => expected.excuse(offset + first, offset + last)
    (:plain, reason) => expected.excuse(offset + first, offset + last, reason.wording)
    (:void, reason) => expected.void(offset + first, offset + last, reason.wording)
  }
}

fn series_of(model: Model) -> Series<Int> {
  var expected = Series(multiples_of(model.step), model.bounds.0, model.bounds.1)
  for excuse in model.excuses { give(edit expected, excuse) }
  expected
}

fn check_against(model: Model) {
  expected = series_of(model)
  report = expected.audit(model.items)

  stretches = model.stretches()
  expect report.stretches.map(modeled) == stretches
  expect report.present().map(modeled) == stretches.filter(stretch => stretch.status == :present)
  expect report.excused().map(modeled) == stretches.filter(stretch => stretch.status == :excused)
  expect report.gaps().map(modeled) == stretches.filter(stretch => stretch.status == :missing)
  expect expected.missing_values(report).list() == model.missing_values()
  expect report.repeats == model.repeats()
  expect report.strays == model.strays()
  expect report.explanations == model.explanations()
  expect report.totals == model.totals()
  expect report.breaches == model.breaches()
  expect report.idle_excuses == model.idle_excuses()
  expect report.is_clean() == model.is_clean()
  for status in Status.all {
    expect report.count(status) == model.values().count(value => model.status(value) == status)
  }

  for size in 1..8 {
    roomy = stretches.filter(stretch => stretch.status == :missing and stretch.size >= size)
    expect report.first_gap(size)?.first == roomy.first()?.first
    expect report.tightest_gap(size)?.first == roomy.sorted_by(gap => gap.size).first()?.first
  }
}

test "an audit agrees with the model" (
  step: Step,
  bounds: Range,
  excuses: [Range],
  items: [Number],
) {
  check_against(Model {
    step,
    bounds: forward(bounds),
    excuses: excuses.map(range => ModelExcuse { range: forward(range) }),
    items: items.map(item => Int(item)),
  })
}

test "an audit with reasons and voids agrees with the model" (
  step: Step,
  bounds: Range,
  excuses: [ModelExcuse],
  items: [Number],
) {
  check_against(Model {
    step,
    bounds: forward(bounds),
    excuses: excuses.map(excuse => ModelExcuse { ..excuse, range: forward(excuse.range) }),
    items: items.map(item => Int(item)),
  })
}

test "every set of items and pair of excuses, over five values, agrees with the model" {
  var ranges = List<Range>()
  for first in 0..=6 {
    for last in first..=6 { ranges.push((first, last)) }
  }

  for set in 0..32 {
    items = [5, 4, 3, 2, 1].filter(item => ((set >> (item - 1)) & 1) == 1)
    for a in ranges {
      for b in ranges {
        excuses = [a, b].map(range => ModelExcuse { range })
        check_against(Model { step: 1, bounds: (1, 5), excuses, items })
      }
    }
  }
}

test "every three excuses of either kind, over three values, agree with the model" {
  var choices = List<ModelExcuse>()
  for first in 1..=3 {
    for last in first..=3 {
      for kind in ExcuseKind.all {
        choices.push(ModelExcuse { range: (first, last), kind })
        choices.push(ModelExcuse { range: (first, last), kind, reason: :strike })
      }
    }
  }

  items: List<Int> = each([], [2], [3, 1, 3])
  for a in choices {
    for b in choices {
      for c in choices {
        check_against(Model { step: 1, bounds: (1, 3), excuses: [a, b, c], items })
      }
    }
  }
}

test "every small series accepts just the reports that the model does" {
  var models = List<Model>()
  for step in 1..=3 {
    for first in -2..=3 {
      for last in first..=3 {
        // It has one gap, or its ends are present, or they're voided.
        bare = Model { step, bounds: (first, last), excuses: [], items: [] }
        voids = [first, last].map(end => ModelExcuse { range: (end, end), kind: :void })
        models.append([
          bare,
          Model { ..bare, items: [first, last] },
          Model { ..bare, excuses: voids },
        ])
      }
    }
  }

  for audited in models {
    report = series_of(audited).audit(audited.items)
    for model in models {
      if model.accepts_report_of(audited) {
        expect series_of(model).missing_values(report).list() == audited.missing_values()
      } else {
        expect series_of(model).missing_values(report) fails WrongSeries {}
      }
    }
  }
}

test "a series at either end of Int has the same shape as one near 0" (
  excuses: [ModelExcuse],
  items: [Number],
) {
  model = Model {
    step: 1,
    bounds: (-12, 12),
    excuses: excuses.map(excuse => ModelExcuse { ..excuse, range: forward(excuse.range) }),
    items: items.map(item => Int(item)),
  }

  for offset in [Int.min_value() + 12, Int.max_value() - 12] {
    var expected = Series(integers(), offset - 12, offset + 12)
    for excuse in model.excuses { give(edit expected, excuse, offset) }

    report = expected.audit(items.map(item => offset + item))
    expect report.stretches.map(stretch => (stretch.status, stretch.last - offset))
      == model.stretches().map(stretch => (stretch.status, stretch.last))
    expect expected.missing_values(report).map(value => value - offset) == model.missing_values()
    expect report.explanations.map(
      explanation => (explanation.kind, explanation.reason, explanation.last - offset)
    )
      == model.explanations()
        .map(explanation => (explanation.kind, explanation.reason, explanation.last))
    expect report.breaches.map(breach => Breach { ..breach, value: breach.value - offset })
      == model.breaches()
    expect report.idle_excuses == model.idle_excuses()
  }
}
