// Finding the expected values that came more than once.

part of series

fn find_repeats<Value: Owned + Copy + Equal>(
  items: [Value],
  arrivals: [Arrival],
) -> List<Repeat<Value>> {
  proved require are_in_order(arrivals)
  proved require every arrival in arrivals { arrival.index < items.size }
  claim every repeat in result { is_repeat_among(items, arrivals, repeat) }
  claim every j in 0..result.size {
    every i in 0..j { comes_before(arrivals, result[i].indexes, result[j].indexes) }
  }

  claim every j in 0..arrivals.size {
    every i in 0..j {
      if arrivals[i].place == arrivals[j].place {
        are_reported(result, arrivals[i].index, arrivals[j].index)
      }
    }
  }

  var repeats = List<Repeat<Value>>()
  spec var done = 0  // How many of the arrivals have been visited.
  for_each_place(arrivals, here => {
    invariant every repeat in repeats {
      any i in 0..done { repeat.indexes.first() == arrivals[i].index }
    }

    if here.size > 1 {
      indexes = here.map(arrival => arrival.index)
      repeat = Repeat { value: items[indexes[0]], indexes }

      // These arrivals are the ones that `is_repeat_among` asks for.
      prove are_all_at(items, arrivals, repeat.value, repeat.indexes, done)
      repeats.push(repeat)
    }

    spec done += here.size
  })

  repeats
}

// The claims above are written in terms of these definitions, which are never compiled.

spec fn is_repeat_among<Value: Equal>(
  items: [Value],
  arrivals: [Arrival],
  repeat: Repeat<Value>,
) -> Bool {
  repeat.indexes.size > 1 and any start in 0..arrivals.size {
    are_all_at(items, arrivals, repeat.value, repeat.indexes, start)
  }
}
