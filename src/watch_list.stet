// The places that the caller picked for testing. With no list, every place is watched.
import ./problem { Problem }

// Says for each place whether it's watched, so the list's order and repeats go no further.
pub fn mark(watch_list: [Int]?, place_count: Size) -> List<Bool> fails Problem {
  claim never panics
  claim succeeds == (first_stray(watch_list, place_count) is none)
  claim if first_stray(watch_list, place_count) is some(stray) {
    fails :no_such_place(number) and number == stray
  }

  claim if succeeds {
    result.size == place_count
      and every place in 0..place_count { result[place] == is_watched(watch_list, place) }
  }

  numbers = watch_list else return List.filled(place_count, true)
  var watched = List.filled(place_count, false)
  for number in numbers {
    if not (0 <= number < place_count) { fail :no_such_place(number) }
    watched[number] = true
  }

  watched
}

pub spec fn is_watched(watch_list: [Int]?, place: Int) -> Bool {
  numbers = watch_list else return true
  numbers.has(place)
}

// The first number on the list that isn't a place on the map.
pub spec fn first_stray(watch_list: [Int]?, place_count: Int) -> Int? {
  numbers = try watch_list
  numbers[try numbers.find_where(number => number < 0 or number >= place_count)]
}
