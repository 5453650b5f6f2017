# Reviews

## 2027-01-07, at eb3b8a7

One small bug was found. No data was lost, and nothing panicked.

**What was tried,** on the built program, with scripts and not in a real browser:
- Odd paths, queries, headers, numbers and JSON, every reply status, echoes, and 1,500 random multipart
  forms. Headers sent from other sites, looking for one that's called missing with no note.
- Turning stubs off and on by sending back the definition that's shown.
- Strangers and testers' keys on the authors' routes, and repeated idempotency keys.
- Twelve callers on three testers, while an author turned a stub off and on, through three stops and
  three kills. Each answered call was in its journal once, and the scenarios agreed with the journals.
- A second server on the same folder, which was refused. Each data file cut in half, after which the
  server either refused to start, or still had every call of those three testers.
- 2 MB bodies and stubs, 2,000 stubs, and a journal of 30 KB queries. The slowest request took 5 s: a
  list of stubs, among 2,000 that differ only in the last of 1,024 `one_of` values.

### Bug: JSON that repeats a name is read as a form, if it's sent by `curl -d` (minor)

Add this stub, and make the call:

    {"path":"/signup","body":{"email":{"present":false}},
      "scenario":{"name":"signup","to":"refused"},"reply":{"status":422}}

    curl 127.0.0.1:8080/mock/$KEY/signup -d '{"email":"a@b.c","n":1,"n":2}'

**The right answer** is 404 with the note that the body couldn't be read, which is what the same body
gets with `--json`. NOTES.md says that valid JSON which repeats a name, or is nested over 100 deep, has
no fields, and that "any other body" with this label is read as a form. README.md says that a body that
can't be read fails even `{"present":false}`.

**The program** answered 422 from that stub, and moved the scenario to `refused`, though the call has an
email. A body that's nested over 100 deep is answered too. With the same label,
`{"n":1,"n":2,"u":"/a?b=1&role=admin&c"}` matches a stub that asks for `"body":{"role":"admin"}`.

If "any other body" was meant to take in these two kinds, then it's NOTES.md that misleads, and this is
part of the first gap below.

### Gaps for the owner to decide

README.md or NOTES.md names the first four. Each was seen.

1. **A typo in JSON that's sent by `curl -d` can choose the wrong stub.** The stub above answers
   `-d '{"email":"a@b.c",}'` as if it had no email, and nothing says that the JSON was bad. Should a body
   that begins with `{` or `[`, and isn't JSON, count as one that can't be read?
2. **A header that can't be seen meets `{"present":false}`.** Take a stub that answers 401 if there's no
   `authorization`. A call with `Authorization: Token abc` gets that 401 from another site, but not from
   a script. Since a stub matched, no note says why. Should the reply say so?
3. **A stub on a field can be hidden by one on its parent, with no warning.** Add a stub with
   `"body":{"card":{"present":true}}`, and then one for the same path with
   `"body":{"card.kind":{"present":true}}`. The older answers `{"card":{"kind":"visa"}}`, so the narrower
   one never answers. Should it go first, or at least be warned of?
4. **A state that no stub moves to gets no warning.** A stub with a misspelled `from` never answers.
   Nor does a plain stub behind one with `"from":"start"` in a scenario that nothing moves. Should
   authors be told?
5. **Turning a stub off can undo another author's edit,** since it sends the whole definition. If one
   author reads a stub, another changes its reply, and the first sends theirs back with
   `"enabled":false`, the old reply returns. `If-Match` is ignored. Is it fine that the last one wins?
6. **A stub that fills the 2 MB can't be turned off as it is.** One of 2,000,000 bytes is saved, but gets
   413 once `"enabled":false` is added.
