// How near a call's path is to a stub's pattern.
part proofs/distance

import ./paths { Part, Pattern }

// What it costs to turn a path into one that fits. A typo is nearer than a forgotten prefix, such
// as /api, and that's nearer than another word altogether.
const typo_cost = 1
const gap_cost = 2
const other_word_cost = 3

// The least that it costs to turn the first `m` parts into the first `n` segments, by NOTES.md's
// prices.
spec fn edits(parts: [Part], m: Int, segments: [Text], n: Int) -> Int {
  claim result >= 0
  decreases m + n

  if m <= 0 or n <= 0 or m > parts.size or n > segments.size { return 2 * (max(m, 0) + max(n, 0)) }
  swap = match parts[m - 1] {
    :literal(text) => if text == segments[n - 1] {
      0
    } else if is_typo(text, segments[n - 1]) {
      1
    } else {
      3
    }
    :param(_) => if segments[n - 1] == "" { 1 } else { 0 }
  }

  gap = 2 + min(edits(parts, m - 1, segments, n), edits(parts, m, segments, n - 1))
  min(swap + edits(parts, m - 1, segments, n - 1), gap)
}

// The edit distance in segments.
pub fn distance_between(pattern: Pattern, segments: [Text]) -> Int {
  spec parts = pattern.parts
  spec seen = min(segments.size, 64)
  claim if pattern.is_open {
    (any n in 0..=seen { result == edits(parts, parts.size, segments, n) })
      and every n in 0..=seen { result <= edits(parts, parts.size, segments, n) }
  } else {
    result == edits(parts, parts.size, segments, seen) + 2 * (segments.size - seen)
  }

  // So a stub whose path fits is never listed after one whose path doesn't.
  claim if pattern.is_valid() { (result == 0) == pattern.describes(segments) }

  // No pattern has parts for a longer path's last segments, so they can only be gaps or its `*`.
  compared = segments.first_items(2 * paths.max_parts)

  // costs[n] is the distance from the parts so far to the first n segments.
  var costs = List.filled_by(compared.size + 1, n => n * gap_cost)
  for done, part in pattern.parts {
    invariant costs.size == compared.size + 1
    invariant every n in 0..costs.size { costs[n] == edits(parts, done, segments, n) }

    var diagonal = costs[0]
    costs[0] += gap_cost
    for at, segment in compared {
      invariant diagonal == edits(parts, done, segments, at)

      // Up to `at`, the costs take in this part.
      invariant every n in 0..=at { costs[n] == edits(parts, done + 1, segments, n) }

      // The rest don't yet.
      invariant every n in at + 1..costs.size { costs[n] == edits(parts, done, segments, n) }

      swapped = diagonal + swap_cost(part, segment)
      diagonal = costs[at + 1]
      costs[at + 1] = min(swapped, min(costs[at], diagonal) + gap_cost)
    }
  }

  prove every n in 0..=seen {
    (edits(parts, parts.size, segments, n) == 0)
      == (n == parts.size and all_fit(parts, segments, n))
  } by {
    is_free_just_if_it_fits(parts, parts.size, segments, n)
  }

  if pattern.is_open {
    return costs.min() else panic("there's a cost for no segments")
  }

  costs[compared.size] + (segments.size - compared.size) * gap_cost
}

fn swap_cost(part: Part, segment: Str) -> Int {
  if part.fits(segment) { return 0 }
  match part {
    :literal(text) if not is_typo(text, segment) => other_word_cost
    else => typo_cost
  }
}

// Two words are alike if, whatever their case, they differ in one run of up to two bytes, and have
// something else in common.
fn is_typo(a: Str, b: Str) -> Bool {
  (shorter, longer) = (min(a.size, b.size), max(a.size, b.size))
  if longer - shorter > 2 { return false }

  var start = 0, end = 0
  while start < shorter and a[start].lower_ascii() == b[start].lower_ascii() { start += 1 }
  while start + end < shorter
      and a[a.size - 1 - end].lower_ascii() == b[b.size - 1 - end].lower_ascii() {
    end += 1
  }

  start + end > 0 and longer - start - end <= 2
}
