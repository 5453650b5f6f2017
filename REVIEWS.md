# Reviews

## 2027-01-07, at eb3b8a7

One small bug was found. No data was lost, and nothing panicked.

**What was tried,** on the built program, with scripts and not in a real browser:
- Odd paths, queries, headers, numbers and JSON, every reply status, echoes, and 1,500 random multipart
  forms. Headers sent from other sites, looking for one that's called missing with no note.
- Turning stubs off and on by sending back the definition that's shown.
- Strangers and testers' keys on the authors' routes, and repeated idempotency keys.
- Twelve callers on three testers, while an author turned a stub off and on, through three stops and
  three kills. Each answered call was in its journal once, and the scenarios agreed with the journals.
- A second server on the same folder, which was refused. Each data file cut in half, after which the
  server either refused to start, or still had every call of those three testers.
- 2 MB bodies and stubs, 2,000 stubs, and a journal of 30 KB queries. The slowest request took 5 s: a
  list of stubs, among 2,000 that differ only in the last of 1,024 `one_of` values.

### Bug: JSON that repeats a name is read as a form, if it's sent by `curl -d` (minor)

Add this stub, and make the call:

    {"path":"/signup","body":{"email":{"present":false}},
      "scenario":{"name":"signup","to":"refused"},"reply":{"status":422}}

    curl 127.0.0.1:8080/mock/$KEY/signup -d '{"email":"a@b.c","n":1,"n":2}'

**The right answer** is 404 with the note that the body couldn't be read, which is what the same body
gets with `--json`. NOTES.md says that valid JSON which repeats a name, or is nested over 100 deep, has
no fields, and that "any other body" with this label is read as a form. README.md says that a body that
can't be read fails even `{"present":false}`.

**The program** answered 422 from that stub, and moved the scenario to `refused`, though the call has an
email. A body that's nested over 100 deep is answered too. With the same label,
`{"n":1,"n":2,"u":"/a?b=1&role=admin&c"}` matches a stub that asks for `"body":{"role":"admin"}`.

If "any other body" was meant to take in these two kinds, then it's NOTES.md that misleads, and this is
part of the first gap below.

### Gaps for the owner to decide

README.md or NOTES.md names the first four. Each was seen.

1. **A typo in JSON that's sent by `curl -d` can choose the wrong stub.** The stub above answers
   `-d '{"email":"a@b.c",}'` as if it had no email, and nothing says that the JSON was bad. Should a body
   that begins with `{` or `[`, and isn't JSON, count as one that can't be read?
2. **A header that can't be seen meets `{"present":false}`.** Take a stub that answers 401 if there's no
   `authorization`. A call with `Authorization: Token abc` gets that 401 from another site, but not from
   a script. Since a stub matched, no note says why. Should the reply say so?
3. **A stub on a field can be hidden by one on its parent, with no warning.** Add a stub with
   `"body":{"card":{"present":true}}`, and then one for the same path with
   `"body":{"card.kind":{"present":true}}`. The older answers `{"card":{"kind":"visa"}}`, so the narrower
   one never answers. Should it go first, or at least be warned of?
4. **A state that no stub moves to gets no warning.** A stub with a misspelled `from` never answers.
   Nor does a plain stub behind one with `"from":"start"` in a scenario that nothing moves. Should
   authors be told?
5. **Turning a stub off can undo another author's edit,** since it sends the whole definition. If one
   author reads a stub, another changes its reply, and the first sends theirs back with
   `"enabled":false`, the old reply returns. `If-Match` is ignored. Is it fine that the last one wins?
6. **A stub that fills the 2 MB can't be turned off as it is.** One of 2,000,000 bytes is saved, but gets
   413 once `"enabled":false` is added.

## 2027-01-07, at 60742af

No new bug was found. The code is as it was for the review above, so its bug and gaps still stand. This
one looked where that one didn't.

**What was tried,** on the built program, with scripts and not in a real browser:
- An upgrade from the program at 2a04dc9, with 400 random stubs. The old and the new gave the same
  replies to 3,000 calls, and the same list of stubs and journal. The old one then refused the data.
- Removing a tester amid 32 callers, with a kill just after. Removing one who had 2,000,000 calls, during
  which another tester's slowest call took 40 ms. That other tester lost nothing in either.
- Writes that fail, by a limit on file size. Just the calls that got 200 were journaled.
- The data folder reached through a link, and replaced while in use, which got 503 and lost nothing. A
  bit flipped in each file of a small store, after which the server refused to start or had every call.
- Up to 400 callers at once with the largest calls, replies and stubs, and up to 300 with little memory.
- Pipelined calls, which were journaled in order. Chunked bodies, HTTP/1.0, upgrades, ranges, redirects,
  repeated cookies, odd echoes in headers, and odd file names in uploads.
- Paging through 400 stubs and 3,000 testers, lists of 2 MB stubs, odd settings, and a changed token.

### Gaps for the owner to decide

Each was seen. NOTES.md names the first, and the last three in part.

1. **A form's field with a dot in its name is taken to be missing.** A stub with
   `"body":{"card.kind":"visa"}` misses `-d card.kind=visa`, and the miss says `"got":null` with no note.
   A stub with `"card.kind":{"present":false}` answers that call, and moves its scenario. The author has
   to write `"card\\.kind"`, which README.md doesn't say. A form has no nested fields, so should a plain
   dot match there?
2. **A redirect to another stub leaves the tester's base URL.** Take a 302 with `"location":"/home"`, and
   a stub for `/home`. `curl -L` ends at 404 `no_route`, with no closest stubs, and the journal has just
   the first call. A relative `home` works, but no placeholder gives the base URL. Should there be one?
3. **A path written as `/users/{id}`, as in OpenAPI, is saved with no warning.** It's a literal, so
   `/users/7` gets 404. Should its author be told to write `:id`?
4. **A header's value that's sent as Latin-1 can't match.** A stub with `"headers":{"x-user":"José"}`
   answers that value in UTF-8. But Python's `urllib` sends `é` as one byte, as `fetch` is specified to,
   and gets 404 with U+FFFD in `got`. Should a header that isn't UTF-8 be read as Latin-1?
5. **Under load, a call can fail and still be journaled.**
   - With `STET_MEMORY=256M`, 60 callers sent 2 MB each to a stub that echoes it seven times. Of 60 POSTs,
     55 got 500 `unsure`, and one of those was journaled. README.md gives just 503 or 507 for low
     memory, and says that those aren't calls. NOTES.md's exception is only for GET, HEAD and OPTIONS.
   - With 400 callers among nearly 2,000 of the heaviest stubs, 350 GETs got 504, and 15 of those were
     journaled. So that doesn't take a stalled disk.

   These are the library's replies, and they have no `x-mock-call`, so a tester has to read the journal
   before sending such a call again. Should README.md say so?
6. **A call that gets 500 `reply_too_large` still moves its scenario.** Echoing 1,400 `é`s in a header is
   enough. The message doesn't say that the scenario moved. Should it?
7. **Only the first of a repeated query name is seen.** A stub whose `tag` is `{"one_of":["a","b"]}`
   answers `?tag=b&tag=z`, but not `?tag=z&tag=b`, and its echo has just `b`. Front ends often send a
   multiple choice that way. Should a stub be able to ask about the rest?
