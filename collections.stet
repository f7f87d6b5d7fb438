// Matchers for the size and the elements of lists and maps. For a Set, match its `keys()`.

part of matchers

pub fn has_size<T>(actual: [T], size: Int) -> Outcome {
  claim result.passed == (actual.size == size)

  check(actual.size == size, "have {element_count(size)}", element_count(actual.size))
}

pub fn is_empty<T>(actual: [T]) -> Outcome {
  claim result.passed == (actual.size == 0)

  check(actual.is_empty(), "be empty", element_count(actual.size))
}

// Passes if every element matches, and so if there are none.
pub fn every_element<T>(actual: [T], matcher: fn(T) -> Outcome) -> Outcome {
  group(:every_element, match_each(actual, matcher))
}

// Passes if some element matches. If it's negated, it names each one that does.
pub fn some_element<T>(actual: [T], matcher: fn(T) -> Outcome) -> Outcome {
  group(:some_element, match_each(actual, matcher))
}

// Passes if there's an element at `index`, and it matches.
pub fn element<T>(actual: [T], index: Size, matcher: fn(T) -> Outcome) -> Outcome {
  at(:index(index), present(actual.get(index), matcher))
}

// Passes if the map has `key`, and its value matches.
pub fn entry<K: Key, V>(
  actual: Map<K, V>,
  key: K,
  matcher: fn(V) -> Outcome,
  show_key: fn(K) -> Text = shown,
) -> Outcome {
  at(:key(show_key(key)), present(actual.get(key), matcher))
}

// Passes if every key and value match, and so if there are none.
pub fn every_entry<K: Key, V>(
  actual: Map<K, V>,
  matcher: fn(K, V) -> Outcome,
  show_key: fn(K) -> Text = shown,
) -> Outcome {
  group(:every_element, actual.map((key, value) => at(:key(show_key(key)), matcher(key, value))))
}

// Passes if some key and value match.
pub fn some_entry<K: Key, V>(
  actual: Map<K, V>,
  matcher: fn(K, V) -> Outcome,
  show_key: fn(K) -> Text = shown,
) -> Outcome {
  group(:some_element, actual.map((key, value) => at(:key(show_key(key)), matcher(key, value))))
}

fn match_each<T>(actual: [T], matcher: fn(T) -> Outcome) -> List<Outcome> {
  List.filled_by(actual.size, index => at(:index(index), matcher(actual[index])))
}

fn element_count(count: Int) -> Text { count.with_noun("element", "elements") }
