// Steps that show that a path's distance is 0 just if it fits.
part of distance

spec fn all_fit(parts: [Part], segments: [Text], n: Int) -> Bool {
  n <= parts.size and n <= segments.size and every at in 0..n { parts[at].fits(segments[at]) }
}

proof fn is_free_just_if_it_fits(parts: [Part], m: Int, segments: [Text], n: Int) {
  require 0 <= m <= parts.size, 0 <= n <= segments.size
  claim (edits(parts, m, segments, n) == 0) == (m == n and all_fit(parts, segments, n))

  if m > 0 and n > 0 { is_free_just_if_it_fits(parts, m - 1, segments, n - 1) }
}
