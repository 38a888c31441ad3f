// When a message was heard, and how to find what was heard near that time.
import ./layout { Window, heard_together }

pub data Hearing { first: Moment, middle: Moment, last: Moment } where first <= last

// The times have to be in order for `middle` to be their median. Returns none if there are none.
pub fn Hearing.of(times: [Moment]) -> Hearing? {
  claim every time in times { result is some(heard) and heard.first <= time <= heard.last }
  claim if result is some(heard) {
    times.has(heard.first) and times.has(heard.middle) and times.has(heard.last)
  }

  Hearing { first: try times.min(), last: try times.max(), middle: times[times.size / 2] }
}

pub spec fn heard_wholly_together(one: Hearing?, other: Hearing?, window: Window) -> Bool {
  (some(a), some(b)) = (one, other) else return true
  heard_together(a.first, b.last, window) and heard_together(a.last, b.first, window)
}

// Whether some time of one hearing is more than a window from some time of the other.
pub fn are_spread_out(one: Hearing?, other: Hearing?, window: Window) -> Bool {
  claim result == not heard_wholly_together(one, other, window)

  (some(a), some(b), :lasting(limit)) = (one, other, window) else return false
  a.last - b.first > limit or b.last - a.first > limit
}

fn time_order(heard: Moment?) -> Moment { heard else Moment.epoch() }

pub spec fn is_by_time<T>(items: [T], time_of: fn(T) -> Moment?) -> Bool {
  every j in 0..items.size {
    every i in 0..j {
      time_order(time_of(items[i])) <= time_order(time_of(items[j]))
    }
  }
}

// Files the items under their keys, each in the time order that `around` needs.
pub fn by_key_and_time<T: Equal + Copy, K: Key + Copy + Owned>(
  take items: List<T>,
  key_of: fn(T) -> K,
  time_of: fn(T) -> Moment?,
) -> Map<K, List<T>> {
  claim every item in old items { (result.get(key_of(item)) else []).has(item) }
  claim every key, rounds in result {
    is_by_time(rounds, time_of)
      and every item in rounds { key_of(item) == key and (old items).has(item) }
  }

  var by_key = Map<K, List<T>>()
  for done, item in take items {
    invariant every one in (old items)[..done] { (by_key.get(key_of(one)) else []).has(one) }
    invariant every key, rounds in by_key {
      every one in rounds { key_of(one) == key and (old items).has(one) }
    }

    by_key.get_or_insert(key_of(item), []).push(item)
  }

  for _, edit rounds in by_key { rounds.sort_by(item => time_order(time_of(item))) }
  by_key
}

// Narrows sorted items to those that may have been heard within the window, by binary search. A
// number can come round thousands of times.
pub fn around<T: Equal>(
  items: [T],
  time_of: fn(T) -> Moment?,
  heard: Moment?,
  window: Window,
) -> [T] {
  claim every item in result { items.has(item) }
  claim if is_by_time(items, time_of) {
    every item in items {
      if heard_together(time_of(item), heard, window) { result.has(item) }
    }
  }

  (some(at), :lasting(limit)) = (heard, window) else return items
  rest = items[items.partition_point(item => at - time_order(time_of(item)) > limit)..]
  rest[..rest.partition_point(item => time_order(time_of(item)) - at <= limit)]
}
