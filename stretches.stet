// Dividing the expected values into stretches.

part of series

fn Series.find_stretches(self, arrivals: [Arrival], covers: [Cover]) -> List<Stretch<Value>> {
  proved require are_in_order(arrivals)
  proved require are_covers_of(@ledger, covers) and covers.size == span_count(@ledger)
  claim @is_covered_by(result) and are_ascending(result)
  claim every stretch in result {
    @bounds is some(bounds) and is_within(stretch.places, bounds)
  }

  claim result.sum(stretch => width(stretch)) == @expected_count()
  claim every stretch in result { @names_its_ends(stretch) }
  claim result.size <= 2 * (arrivals.size + span_count(@ledger)) + 1
  claim every stretch in result {
    every place in stretch.places.first..=stretch.places.last {
      stretch.status
        == if any arrival in arrivals { arrival.place == place } {
          :present
        } else if is_covered(@ledger, place) {
          :excused
        } else {
          :missing
        }
    }
  }

  bounds = @bounds else return []
  arrived = arrivals.map(arrival => arrival.place)
  spans = covers.map(cover => cover.span)

  prove every place: Int {
    arrived.has(place) == any arrival in arrivals { arrival.place == place }
  }

  prove every place: Int {
    places.is_excused(place, spans) == is_covered(@ledger, place)
  }

  places.divide(bounds, arrived, spans).map(run => Stretch {
    status: run.status,
    first: @stepping.value_at(run.span.first),
    last: @stepping.value_at(run.span.last),
    places: run.span,
  })
}
