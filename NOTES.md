# Notes

## Open questions about the spec
None.

## Rules that must always hold
1. If any stub matches my call, the most specific one answers it, and of equals the oldest. So if both
   match, a stub for just some of another's calls goes first, whichever is older.
2. A stub that's off never answers my call or moves my scenario. Once it's back on, it has the place in
   the order that it had before.
3. Nobody else's calls move my scenarios, and nothing that I'm sent depends on another tester's calls,
   scenarios or journal.
4. A request below my base URL is a call, unless README.md says that its kind isn't. Each of my calls is
   in my journal exactly once, in order, with the stub that answered it or none.
5. I'm shown every scenario that a stub names or that I have away from `start`, and no other.
6. When nothing matches, I'm shown the closest stubs, with just the conditions that I failed, of every
   kind, and being on counts as one. I'm never told, without a note, that I left out a header that I
   sent. A failed body condition has a note just if my body wasn't empty and couldn't be read.
7. I'm warned that a stub is hidden just if an older one that's on is for the very same calls, and such a
   stub can never answer.
8. Only an author can change stubs, and nothing that I put in `Authorization`, other than the authors'
   token, lets me use an author's route. Only someone with my key can see my journal or scenarios.
9. A stub finds my form's field by its whole name, even if that has dots. Text fields match and echo
   alike whether the form is multipart or URL-encoded, other than in the odd forms below.
10. A body that begins with `{` or `[` is never read as a URL-encoded form.
11. If a new or replaced stub is accepted, its reply is sent with each header that it sets.

In rules 1, 6 and 7, conditions on different names are unrelated, even `card` and `card.kind`. A stub
is "for" the calls that it would match if it were on.

## Other rules

### Stubs
- There's no warning if it takes several stubs to hide one, such as one for each method, or if a stub
  asks for a state that's never reached, as with a misspelled `from`. Nor is there for a stub behind one
  whose scenario nothing moves.
- A header's condition is refused if no header could have its value, or begin with its text. So that
  text can't begin with a space.
- Toward the 8 KB, a body's exact values count as JSON text, and other values and `starts_with` texts as
  their own bytes. With `present`, just the name counts.
- A `one_of`'s repeats count toward its 32 values and toward the 8 KB. But if all of its values are the
  same, their bytes count once.
- A stub's `definition` has a `query` or an `enabled` only if its author gave one.
- An `enabled` that isn't `true` or `false` gets `bad_stub`, even if it's null.
- A stored stub that would now be refused can be shown and removed, but can't be turned off until it's
  mended. A brace in its path is plain text, and a header that's now refused isn't sent. If its path has
  a `.` or `..` segment, it never answers.

### Calls
- A stub for GET doesn't answer HEAD.
- A call that repeats an `idempotency-key` is a new call.
- A path's segment that has a bad escape, or isn't UTF-8 once decoded, is matched and echoed as it's
  written. So `/50%%20off` misses the stub `/50% off`.
- Of a repeated query or form name, the first counts.

### Bodies
- A body that's valid JSON has fields whatever its content type. One that repeats a name, or is nested
  over 100 deep, has none.
- Bad JSON that doesn't begin with `{` or `[`, as when it has a byte-order mark, is read as a form if it's
  labeled as URL-encoded.
- A body counts as compressed, and so isn't a form of either kind, if it begins as gzip does, or if it
  isn't UTF-8 and its `Content-Encoding` has br, compress, deflate, gzip or zstd.
- A form with a name that makes a multipart one malformed, such as an empty one, has fields if it's
  URL-encoded.
- In a form, bytes that aren't UTF-8 become U+FFFD. But multipart text that's labeled as Latin-1 or
  ASCII is read as Latin-1.
- In a multipart form, a name's `%22`, `%0D` and `%0A` are decoded, as browsers mean them to be. A file
  name's control characters, other than tab, become U+FFFD. A part with `filename=""` that has bytes is
  a text field.
- Numbers in a body are compared by value, so 1.0 equals 1, but "1" doesn't. A field that's null isn't
  the same as one that's missing.
- In a field's path, `\.` is always a dot, so a form's field that's named `a\.b` has the path `a\\.b`. No
  path finds a name that ends in a backslash.

### Replies
- A reply has `cache-control: no-store` and `content-security-policy: sandbox` unless its stub sets them.
  The server's `vary` and `access-control-expose-headers` may be sent beside a stub's own.
- A call with no body has an empty one, so `"{{body}}"` gives `""` and not null.
- Echoes are text, so a body's or a query's bytes that aren't UTF-8 become U+FFFD. In a header, what
  isn't printable ASCII is percent-encoded as UTF-8, even if it was sent as Latin-1. In `text`, nothing
  is escaped.

### Misses
- The nearest path is the one that costs least to turn into the call's: 1 for a typo or an empty
  `:name`, 2 to add or drop a segment, and 3 for another word. It's a typo if, whatever their case,
  two words differ in no more than one run of two bytes, and have something else in common. Segments
  after the 64th can only be dropped, or taken by `*`.
- Of stubs whose paths are as near, and that failed as many other conditions, the oldest is listed first.
- A stub's failures are in the order path, method, query, headers, body, scenario and `enabled`.
- A `one_of`'s `wanted` keeps its order and repeats, but spells 1.0 as 1, as an exact value's does. With
  just one distinct value, its `wanted` is that value's.
- A query name's, a header's or a field's `got` is cut to 8 KB, and then ends with "…".

### Testers
- A journal has each call's time, method, path and query, but not its headers or body. It has no size
  limit, and is kept until its tester is removed. Resets aren't calls, so they aren't in it.
- Changing or removing a stub, or turning it off or on, moves no tester's scenario and changes no journal.
- Testers' names needn't be unique.
