# Notes

## Open questions about the spec
None.

## Rules that must always hold
1. If any stub matches my call, the most specific one answers it, and of equals the oldest.
2. Nobody else's calls move my scenarios, and nothing that I'm sent depends on another tester's calls,
   scenarios or journal.
3. Each of my calls is in my journal exactly once, in order, with the stub that answered it or none.
4. When nothing matches, I'm shown the closest stubs, with just the conditions that I failed, of every
   kind.
5. A stub that I'm told is hidden can never answer. I'm warned that it's hidden just if an older one
   that's on is for the very same calls.
6. Only an author can change stubs, and only someone with my key can see my journal or scenarios.
7. A request below my base URL is a call, unless README.md says that its kind is refused.
8. An explanation never tells me, without a note, that I left out a header that I sent.
9. Nothing that I put in `Authorization`, other than the authors' token, lets me use an author's route.
10. A form's text fields match and echo alike, whether I send it as multipart or URL-encoded, other than
    in the odd multipart forms and Latin-1 text below.
11. A failed body condition has a note just if my body wasn't empty and couldn't be read.
12. I'm shown every scenario that a stub names or that I have away from `start`, and no other.
13. If both match my call, a stub for just some of another's calls goes first, whichever is older.
14. A stub that's off never answers my call or moves my scenario.
15. A stub that I turn back on has the place in the order that it had before.
16. A body that begins with `{` or `[` is never read as a URL-encoded form.
17. A stub finds my form's field by its whole name, even if that has dots.
18. If a new or replaced stub is accepted, its reply is sent with each header that it sets.

In rules 4, 5 and 13, conditions on different names are unrelated, even `card` and `card.kind`. A stub
is "for" the calls that it would match if it were on. In rule 4, being on counts as a condition.

## Other rules
- "Most specific" goes by the path first, then by the number of other conditions, and then by how
  strict they are. README.md has the exact order.
- A stub is "plainly" hidden if one other stub answers all of its calls. There's no warning if it
  takes several, such as one for each method, or if the stub asks for a state that's never reached, as
  with a misspelled `from`. Nor is there for a stub behind one whose scenario nothing moves.
- A stub that's off hides none, not even another that's off, since a newer stub for the same calls can
  answer. It's still warned of if an older one that's on hides it, since turning it on wouldn't make it
  answer.
- One server has one set of stubs, which all its authors share. They all use the token in AUTHOR_TOKEN.
- An author adds a tester, who gets a secret base URL.
- A call is any request below a tester's base URL, other than those that README.md lists under "What
  reaches the stubs". Those are a browser's CORS preflight, and requests that are turned away unread.
  They move no scenario and aren't in the journal.
- A GET that another site's link or picture could have sent may be refused. It is if the browser says
  that it's one, or a prefetch. A cookie or an `Authorization` header doesn't make it one. Another
  site's prefetch that has an `Origin` is a call.
- A GET, HEAD or OPTIONS whose client leaves while an overloaded server keeps it waiting is dropped.
- A page on another origin needs a dev proxy to use cookies or `credentials: "include"`, or to send a
  header that's neither listed in README.md nor in `BROWSER_HEADERS`.
- A body that's valid JSON has fields whatever its content type. One that repeats a name, or is nested
  over 100 deep, has none.
- A body that isn't such JSON and is labeled as URL-encoded is read as a form, unless it's compressed,
  or begins with `{` or `[` after any spaces, tabs or line ends. So bad JSON that begins in another way,
  as with a byte-order mark, is a form.
- A body is compressed if it begins as gzip does, or if it isn't UTF-8 and its `Content-Encoding` has
  br, compress, deflate, gzip or zstd.
- A multipart form is malformed if parsers could read it differently, and README.md lists the kinds. So
  a form with a name that's empty or isn't UTF-8 has fields if it's URL-encoded, but as multipart it has
  none, and a miss gets the note.
- In a form, bytes that aren't UTF-8 become U+FFFD. But multipart text that's labeled as Latin-1 or
  ASCII is read as Latin-1.
- In a multipart form, a name's `%22`, `%0D` and `%0A` are decoded, as browsers mean them to be. A file
  name's control characters, other than tab, become U+FFFD. A part with `filename=""` that has bytes is
  a text field.
- Numbers in a body are compared by value, so 1.0 equals 1, but "1" doesn't. A field that's null isn't
  the same as one that's missing.
- In a field's path, `\.` is always a dot, so a form's field that's named `a\.b` has the path `a\\.b`. No
  path finds a name that ends in a backslash.
- A header that's sent twice counts as one, joined by ", ". Of a repeated query or form name, the first
  counts.
- A header's condition is refused if no header could have its value, or begin with its text. So that
  text can't begin with a space.
- Toward the 8 KB, a body's exact values count as JSON text, and other values and `starts_with` texts as
  their own bytes. With `present`, just the name counts.
- A `one_of`'s repeats count toward its 32 values and toward the 8 KB. But if all of its values are the
  same, their bytes count once.
- A miss lists a stub's failures in the order path, method, query, headers, body, scenario and
  `enabled`.
- A `one_of`'s `wanted` keeps its order and repeats, but spells 1.0 as 1, as an exact value's does. With
  just one distinct value, its `wanted` is that value's.
- A stub's `definition` has a `query` or an `enabled` only if its author gave one.
- An `enabled` that isn't `true` or `false` gets `bad_stub`, even if it's null. A stub that's replaced
  with no `enabled` is on, even if it was off.
- The nearest path is the one that costs least to turn into the call's: 1 for a typo or an empty
  `:name`, 2 to add or drop a segment, and 3 for another word. It's a typo if, whatever their case,
  two words differ in no more than one run of two bytes, and have something else in common. Segments
  after the 64th can only be dropped, or taken by `*`.
- Of stubs whose paths are as near, and that failed as many other conditions, the oldest is listed first.
- An explanation cuts a query name's, a header's or a field's `got` to 8 KB, and then ends it with "…".
- A stored stub whose path has a `.` or `..` segment never answers, but can be shown, replaced and
  removed.
- A stored stub whose path has a brace takes it as plain text, and can be shown and removed. What replaces
  it is checked like any new stub, so it can't be turned off until its path is mended.
- A stub for GET doesn't answer HEAD.
- A call that repeats an `idempotency-key` is a new call.
- A reply has `cache-control: no-store` and `content-security-policy: sandbox` unless its stub sets them.
  The server's `vary` and `access-control-expose-headers` may be sent beside a stub's own.
- A stored stub that sets a header which would now be refused answers without that header. It can be
  shown and removed, and what replaces it is checked like any new stub.
- A path's segment that has a bad escape, or isn't UTF-8 once decoded, is matched and echoed as it's
  written. So `/50%%20off` misses the stub `/50% off`.
- The names in a JSON reply are sent as they're written, even if they look like placeholders.
- A call with no body has an empty one, so `"{{body}}"` gives `""` and not null.
- Echoes are text, so a body's or a query's bytes that aren't UTF-8 become U+FFFD. In a header, what
  isn't printable ASCII is percent-encoded as UTF-8, even if it was sent as Latin-1. In `text`, nothing
  is escaped.
- If echoes take a reply's body over 16 MiB, or a header over 8 KB, the call gets 500 `reply_too_large`.
  Its stub still counts as having answered, and its scenario moves.
- A GET, HEAD or OPTIONS call that takes over 30 s, as on a stalled disk, gets 504 in place of its
  reply, and one with a large reply may get 503 while memory is short. It may still be journaled.
- A journal has each call's time, method, path and query, but not its headers or body. It has no size
  limit, and is kept until its tester is removed. Resets aren't calls, so they aren't in it.
- Changing or removing a stub, or turning it off or on, leaves testers' scenarios and journals as they
  are.
- Testers' names needn't be unique. A lost key can't be shown again, so add another tester.
