// Matchers for the size and the elements of lists and maps. For a Set, match its `keys()`.

part of matchers

pub fn has_size<T>(actual: [T], size: Int) -> Outcome {
  claim result.passed == (actual.size == size)

  check(actual.size == size, "have {element_count(size)}", element_count(actual.size))
}

pub fn is_empty<T>(actual: [T]) -> Outcome {
  claim result.passed == (actual.size == 0)

  check(actual.is_empty(), "be empty", element_count(actual.size))
}

// Passes if every element matches, and so if there are none.
pub fn every_element<T>(actual: [T], matcher: fn(T) -> Outcome) -> Outcome {
  group(:every_element, match_each(actual, matcher))
}

// Passes if some element matches. If it's negated, it names each one that does.
pub fn some_element<T>(actual: [T], matcher: fn(T) -> Outcome) -> Outcome {
  group(:some_element, match_each(actual, matcher))
}

// Passes if the number of elements that match is from `least` to `most`, both included. Each
// element is checked once.
//
// If too few match, it gives the failures of the others. If too many do, or it's negated, it names
// what matched in each one that does. If that leaves no element to name, it names the list.
pub fn has_matching<T>(actual: [T], least: Int, most: Int, matcher: fn(T) -> Outcome) -> Outcome {
  require least >= 0, most >= 0

  claim result.passed == (least <= actual.count(element => matcher(element).passed) <= most)

  phrase = count_phrase(least, most)
  counted(match_each(actual, matcher), least, most, phrase).described_as(phrase)
}

// Passes if there's an element at `index`, and it matches.
pub fn element<T>(actual: [T], index: Size, matcher: fn(T) -> Outcome) -> Outcome {
  at(:index(index), present(actual.get(index), matcher))
}

// Passes if the map has `key`, and its value matches.
pub fn entry<K: Key, V>(
  actual: Map<K, V>,
  key: K,
  matcher: fn(V) -> Outcome,
  show_key: fn(K) -> Text = shown,
) -> Outcome {
  at(:key(show_key(key)), present(actual.get(key), matcher))
}

// Passes if every key and value match, and so if there are none.
pub fn every_entry<K: Key, V>(
  actual: Map<K, V>,
  matcher: fn(K, V) -> Outcome,
  show_key: fn(K) -> Text = shown,
) -> Outcome {
  group(:every_element, actual.map((key, value) => at(:key(show_key(key)), matcher(key, value))))
}

// Passes if some key and value match.
pub fn some_entry<K: Key, V>(
  actual: Map<K, V>,
  matcher: fn(K, V) -> Outcome,
  show_key: fn(K) -> Text = shown,
) -> Outcome {
  group(:some_element, actual.map((key, value) => at(:key(show_key(key)), matcher(key, value))))
}

fn match_each<T>(actual: [T], matcher: fn(T) -> Outcome) -> List<Outcome> {
  List.filled_by(actual.size, index => at(:index(index), matcher(actual[index])))
}

// Keeps just the elements that explain the verdict on how many of them passed.
fn counted(take elements: List<Outcome>, least: Int, most: Int, phrase: Str) -> Outcome {
  spec passed_count = (old elements).count(element => element.passed)

  claim result.passed == (least <= passed_count <= most)
  claim keeps_only(result, old elements, passed_count >= least)

  count = elements.count(element => element.passed)
  has_enough = count >= least
  elements.retain(element => element.passed == has_enough)
  prove every kept in elements { kept.passed == has_enough and (old elements).has(kept) }
  prove every element in old elements {
    if element.passed == has_enough { elements.has(element) }
  }

  if elements.is_empty() {
    return check(least <= count <= most, phrase, matching_count(count))
  }

  if not has_enough { return all_of(elements) }

  // Denying `any_of` gives `none_of`, where denying `all_of` would list them as alternatives.
  if count > most { none_of(elements) } else { any_of(elements) }
}

// The outcome is a group of just the elements whose verdict is `passed`, or of their denials. If
// there are none, it's one check.
pub spec fn keeps_only(outcome: Outcome, elements: [Outcome], passed: Bool) -> Bool {
  if every element in elements { element.passed != passed } { return outcome.node is :check(_) }
  outcome.node is :group(_, parts)
    and (every part in parts { part.passed == outcome.passed })
    and (every part in parts {
      any element in elements { element.passed == passed and is_or_denies(part, element) }
    })
    and every element in elements {
      if element.passed == passed {
        any part in parts { is_or_denies(part, element) }
      }
    }
}

pub spec fn is_or_denies(part: Outcome, element: Outcome) -> Bool {
  part == element or element.passed and are_opposites(element, part)
}

fn count_phrase(least: Int, most: Int) -> Text {
  if least == most { return "have exactly {matching_count(least)}" }
  "have between {least.with_commas()} and {most.with_commas()} matching elements"
}

fn matching_count(count: Int) -> Text { count.with_noun("matching element") }
fn element_count(count: Int) -> Text { count.with_noun("element", "elements") }
