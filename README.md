# Stateful mock endpoints

This is an HTTP service that stands in for a back end that doesn't exist yet, so that a front end can be
built and tested without one.

*Authors* define *stubs* while it runs. A stub is a canned reply for the calls that have some method,
path, query, headers or body. It can echo parts of the call, and move a named *scenario* from one state
to another. All authors share one set of stubs. *Testers* call the stubs, and each tester has their own
scenario states and a *journal* of their calls. A call that no stub matches is told which stubs came
closest, and why each of them missed.

## Try it

Build the server, and start it with a token for its authors. It keeps its data in the folder `data`.

    stet build
    AUTHOR_TOKEN=[REDACTED] tmp/main

In another shell, add a stub that lets an order be paid once, and a tester named Ann:

    AUTH="Authorization: Bearer [REDACTED]"
    curl 127.0.0.1:8080/stubs -H "$AUTH" --json '{
      "method": "POST", "path": "/orders/:id/pay", "body": {"card.kind": "visa"},
      "scenario": {"name": "order", "from": "start", "to": "paid"},
      "reply": {"status": 201, "json": {"order": "{{path.id}}", "paid": "{{body.cents}}"}}}'
    KEY=$(curl -s 127.0.0.1:8080/testers -H "$AUTH" --json '{"name": "ann"}' |
      sed 's/.*"key":"\([^"]*\)".*/\1/')

Then pay twice as Ann, and read her journal:

    curl 127.0.0.1:8080/mock/$KEY/orders/7/pay --json '{"card": {"kind": "visa"}, "cents": 250}'
    curl 127.0.0.1:8080/mock/$KEY/orders/7/pay --json '{"card": {"kind": "visa"}, "cents": 250}'
    curl 127.0.0.1:8080/tester/$KEY/journal

The first call gets `{"order":"7","paid":250}`. The second gets 404, since Ann has already paid:

    {"error": "no_match", "message": "no stub matches POST /orders/7/pay", "closest": [
      {"stub": 1, "path": "/orders/:id/pay", "failed": [
        {"condition": "scenario", "name": "order", "wanted": "start", "got": "paid"}]}]}

Her journal lists both calls, the first with stub 1 and the second with none. To point a front end at the
stubs, give it `http://127.0.0.1:8080/mock/$KEY` as its base URL.

## Writing a stub

A stub is a JSON object, in which only `path` is required. A call matches if the stub is on, and the call
meets every condition that's given.

| Field | What it holds |
|-|-|
| `path` | The pattern that the call's path has to fit |
| `method` | GET, HEAD, POST, PUT, PATCH, DELETE or OPTIONS |
| `query` | A condition on each name in the query, which is read as echoes read it. The stub's names and values are plain text, and aren't decoded. Case counts, and order and other names don't |
| `headers` | A condition on each header, whose name can be in any case |
| `body` | A condition on each field, by its path. In JSON, that's one such as `items.0.name`. In a form, it's the field's whole name, dots and all. In either, `\.` is a dot inside a name, which a stub's JSON spells `"card\\.kind"` |
| `scenario` | Its `name`, the state it must be in (`from`), and the state it then moves `to`. Give either or both. Every scenario begins in `start` |
| `enabled` | `true` or `false`. The stub is on unless it's `false` |
| `reply` | A `status` (200 by default), `headers`, and a body as `json` or `text` |

### Paths

In a path, `:name` is any one segment that isn't empty, and a final `*` is any number of segments. Case
and a final slash count. A path can't have:
- a query, which goes in `query`;
- a `.` or `..` segment, even one that's escaped or set off by `;` or `\`, since no call can;
- `{` or `}`. Write `:id` for OpenAPI's `{id}`, and `%7B` or `%7D` for a real brace, which a call can send
  either way.

### Conditions

Each condition in `query`, `headers` and `body` is just one of these:

| Condition | It's met if |
|-|-|
| An exact value | The call has that value. It's a string, or in `body` also a number, a boolean or null |
| `{"one_of":["a","b"]}` | The value equals one of 1 to 32 exact values. Order and repeats don't matter. With just one distinct value, it counts as that exact value |
| `{"starts_with":"Bearer "}` | The value is a string that begins with that text, in the same case. The text can't be empty, and may end in a space |
| `{"present":true}` | The call has it, even if it's empty, null, a list or an object |
| `{"present":false}` | The call lacks it |

    {"path": "/items", "query": {"page": {"one_of": ["2", "3"]}},
      "headers": {"Authorization": {"starts_with": "Bearer "}}}

A header that the server can't see, as under "What reaches the stubs", counts as lacking. A body that
isn't empty and can't be read fails every body condition, even `{"present":false}`.

### Echoes

A reply's text, JSON strings and header values can have the placeholders `{{method}}`, `{{path}}`,
`{{path.NAME}}`, `{{path.*}}`, `{{query.NAME}}`, `{{header.NAME}}`, `{{body}}` and `{{body.FIELD}}`.
The names in a JSON object can't, and are sent as they're written.

A JSON string that's just one placeholder takes its value's type, or is null if the call lacks it.
Anywhere else, what the call lacks is empty. Write `{{{{` for `{{`.

If echoes take a reply's body over 16 MiB, or one of its headers over 8 KB, the call gets 500
`reply_too_large`. Its stub still counts as having answered, and still moves its scenario.

### A reply's headers

A reply can have 64 headers. A stub is refused if it sets one that the server writes or would leave out,
in any case. Those are:
- `access-control-allow-credentials`, `access-control-allow-origin`, `date`, `x-mock-call` and
  `x-mock-stub`;
- `connection`, `content-length`, `http2-settings`, `keep-alive`, `proxy-authenticate`,
  `proxy-authorization`, `proxy-connection`, `te`, `trailer`, `transfer-encoding` and `upgrade`, even with
  another mark for the dash, as in `content_length`.

### Which stub answers

Of the stubs that match a call, the one that answers is the one with:
1. the most literal segments in its path,
2. then the most `:name` segments,
3. then no final `*`,
4. then the most other conditions, counting `method`, `from`, and each query name, header and body
   field,
5. then the most exact values, counting `method` and `from`,
6. then the most `one_of` conditions,
7. then the most `starts_with` conditions,
8. then the fewest `one_of` values, adding up each condition's distinct ones,
9. then the most bytes in its `starts_with` texts,
10. and then the oldest. A stub that's replaced keeps its age.

So a stub for just some of another's calls always goes first. A stub is *hidden* just if an older one
that's on is for the very same calls, however their conditions are written. It then never answers, but
it's still saved, and both have `warnings` for as long as that lasts. For the order, the warnings and the
reply to an unmatched call, conditions on different names are unrelated, even `card` and `card.kind`.

### Turning a stub off

To turn a stub off, replace it with the same definition and `"enabled": false`. It then matches no call,
and hides no other stub. It keeps its id and its age, and `enabled` doesn't count in the order, so it has
the same place when it's turned back on. Meanwhile it's listed, counts toward the limit of 2,000 stubs,
and is warned of if it would be hidden once it's on. Testers are still shown its scenario.

## When no stub matches

Such a call is a *miss*. Its reply is 404, and lists up to five stubs: those with the nearest path, and of
those the ones that failed the fewest conditions. Each failure says what the stub `wanted` and what it `got`.
- A body field's `wanted` and `got` are written as JSON text, though `got` says just `a list` or
  `an object` for those.
- Where a condition isn't an exact value, `wanted` is that condition as compact JSON text.
- A failed header has a `note` just if the server can't see it on that kind of call. A failed body field
  has one just if the body wasn't empty and couldn't be read as JSON or a form. Its `got` is then null. A
  failed query condition never has a note.
- A stub that's off can be listed too. Its last failure is then
  `{"condition":"enabled","wanted":"true","got":"false"}`, which counts as one failed condition.

## Routes

Authors send their token as `Authorization: Bearer TOKEN`.

| An author's route | What it does |
|-|-|
| `POST /stubs`, `GET /stubs/:id`, `PUT /stubs/:id` | Add, show or replace a stub. Each gives its `id`, `definition` and `warnings` |
| `POST /testers` | Add a tester with a `name`. Their `key` and `base_url` are shown only this once |
| `GET /stubs`, `GET /testers` | List them. Pass a page's `next` as `from`, and a `limit` of up to 200 |
| `DELETE /stubs/:id`, `DELETE /testers/:id` | Remove one. A tester's journal and scenarios go with them |

A tester's key is in the path.

| A tester's route | What it does |
|-|-|
| `/mock/KEY/…` | Call the stubs. A reply's `x-mock-stub` is its stub or `none`, and `x-mock-call` is its number in the journal |
| `GET /tester/KEY/journal` | List their calls in order, each with its `stub` or null. Pass a call's number as `after`, and a `limit` of up to 1,000 |
| `GET /tester/KEY/scenarios` | Show the state of each scenario that a stub names, and of any other of theirs that isn't in `start` |
| `DELETE /tester/KEY/scenarios` | Put them all back to `start` |

`GET /healthz` needs no token, and answers 200 while the server is up.

## Settings and limits

| Setting | Default | What it sets |
|-|-|-|
| `AUTHOR_TOKEN` | | The authors' bearer token, of at least 16 bytes. The server won't start without it |
| `HOST`, `PORT` | 127.0.0.1, 8080 | Where it listens |
| `DATA` | data | The folder for its data |
| `BROWSER_HEADERS` | | More headers that a page on another origin may send, as in `x-tenant,x-role` |
| `HOSTS` | | The names that it's called by, and those of pages behind a dev proxy, as in `app.test,mocks.test` |

There can be 2,000 stubs and 100,000 testers, and a request's body can have 2 MB. A stub can have 32 path
segments, 32 query names, 32 headers and 32 body fields, with 8 KB for all the names and values in those
conditions.

**A call that fails under load may still have been taken.** When memory is short, a POST can get 500
`unsure`, with no `x-mock-call`, and still be journaled. So a tester should read the journal before
sending it again. A GET, HEAD or OPTIONS call may be journaled too if it gets 504, for taking over 30 s,
or 503, for a large reply while memory is short.

**Older data opens as it is,** even from before stubs had a `query` or an `enabled`. But an older program
may then refuse it, so keep a backup if you may go back. A stored stub whose path has a brace, or whose
reply has a header that's now refused, answers as it did. What replaces it is checked like any new stub.

## How a call is read

### Headers

A header's value that isn't UTF-8 is read as Latin-1, which is how browsers send `é`, in conditions,
echoes and misses. One that's valid UTF-8 is always read as UTF-8, so `Ã©` that's sent as Latin-1 reads
as `é`. Of a repeated header, each line is read on its own, and then they're joined by ", ".

### Bodies

A body has fields if it's JSON or a form. Compressed bodies aren't unpacked.

A form is `application/x-www-form-urlencoded` or `multipart/form-data`, in any case. Its fields are
strings. A file's field is its file name, and a file input that was left empty is no field.
A form has no nesting. So `card.kind=visa` has the field `card.kind`, which `card\.kind` finds too, and
no field `card`. That goes for `{{body.FIELD}}` as well.

A body that's labeled as URL-encoded, as `curl -d` labels any, isn't a form if it begins with `{` or `[`,
after any spaces, tabs or line ends. It's JSON, or else it can't be read. A real form can begin with
`%7B` or `%5B`.

A multipart form has no fields if it's malformed, or has over 1,000 parts, or over 8 KB of headers in
a part. It also counts as malformed if parsers could read it differently, as when:
- a name is empty, isn't UTF-8, begins with `=?`, or has U+FFFD, a NUL or two backslashes in a row;
- a part is a nested form, or has a transfer encoding such as base64, or a header with over 16 parameters;
- its content type names a charset other than UTF-8, Latin-1 or ASCII, or a part or a `_charset_` field
  names one in which its text would read differently;
- it has over 8 KB before its first boundary.

## What reaches the stubs

A script's calls reach the stubs with all of their headers. A browser's may not.

A page on any origin can `fetch` a tester's routes. Replies allow the origin `*`, so a browser won't
accept one with `credentials: "include"`. Leave that off, or call through the page's dev proxy.

A request is *from another site* if it has an `Origin`, and its `Sec-Fetch-Site` is `cross-site` or
`same-site`. On plain http, other than at localhost, browsers send no `Sec-Fetch-Site`. Then it's
from another site unless its `Origin` is its own `Host`, or a name in `HOSTS`.

| Sender | Headers that are matched and echoed |
|-|-|
| A script, such as curl | All, with any `authorization` or `cookie` |
| A dev proxy, for a page on localhost or https | All |
| A dev proxy, for any other page | All on a call that has no `Origin`, such as a GET. A POST has one, so if the proxy rewrites `Host`, it's from another site and has just those below. **Way round:** have the proxy remove `Origin`, or put the page's name in `HOSTS` |
| A page on another origin | Just those below. **Way round:** send a bearer token, add your own header to `BROWSER_HEADERS`, or call through the page's dev proxy |

From another site, the server sees only:
- `authorization`, if it's one `Bearer` with a token after it, in ASCII or UTF-8;
- `access-control-request-method`, `cache-control`, `content-type`, `idempotency-key`, `if-match`,
  `if-none-match`, `last-event-id`, `stet-unattended`, `x-api-key`, `x-csrf-token`, `x-request-id`,
  `x-requested-with` and those in `BROWSER_HEADERS`. With `authorization`, these are the ones that a
  preflight allows;
- `accept`, `accept-encoding`, `accept-language`, `cdn-loop`, `connection`, `content-encoding`,
  `content-length`, `content-range`, `forwarded`, `host`, `if-modified-since`, `if-range`,
  `if-unmodified-since`, `origin`, `range`, `sec-websocket-extensions`, `sec-websocket-key`,
  `sec-websocket-version`, `traceparent`, `upgrade`, `user-agent`, `x-forwarded-for` and
  `x-forwarded-proto`.

Such a call is still answered and journaled. Any other header, such as `cookie`, is missing from its
echoes, and counts as lacking whether or not it was sent. So it meets `{"present":false}`, and any other
condition on it fails with `"got": null` and a `note`. The server won't start if `BROWSER_HEADERS` has
`authorization`, `cookie` or a few like them.

### Requests that aren't calls

These requests aren't calls, whoever sends them. They aren't journaled, and move no scenario.

| Request | Status | Way round |
|-|-|-|
| A preflight: OPTIONS with `Origin` and `Access-Control-Request-Method` | 204 | |
| Another site's link or picture: GET, HEAD or OPTIONS with no `Origin`, and a `Sec-Fetch-Site` other than `same-origin` or `none` | 403 | Use `fetch`, `<img crossorigin>` or the page's dev proxy |
| Any other method with those headers, as from a proxy on another origin that removes `Origin`. But it's taken if a form couldn't have sent it, and it has no cookie and no `authorization` but a bearer token | 403, or 401 if it has both a cookie and a bearer token | Have the proxy remove `Sec-Fetch-Site` too |
| A prefetch that isn't from another site: GET or HEAD with `Sec-Purpose`, or `Purpose: prefetch` | 403 | Use `fetch` |
| A `Host` that's a name with a dot, and isn't in `HOSTS`. If `HOSTS` isn't set, some of these are taken, such as a script's with no port in its `Host` | 421. If `HOSTS` isn't set, a page's POST may get 403, and a script's with credentials 401 | Put the name in `HOSTS`, or have the proxy rewrite `Host` |
| POST, PUT, PATCH or DELETE with a `stet-owner` header | 412 | |
| A POST that a form could have sent, with `Origin` twice, or with one that isn't UTF-8 | 403 | |
| A method that a stub can't have | 405, or 400 if the path has `//`, `%2F` or the like | |
| A `.` or `..` segment in the path, even if it's escaped, or set off by `;` or `\` | 400 | |
| An `Expect` other than `100-continue` | 417 | |
| A path over 4 KB, headers over 32 KB or 100 lines, or a body over 2 MB | 414, 431 or 413 | |
| One that isn't valid HTTP | 400, or HTTP's own status for the fault | |
| One that stalls for a minute as it's sent | 408 | |
| Any, while the server is overloaded, or is out of disk or memory | 503, or 507 | Send it again later. "Settings and limits" has the failures after which it may have been a call |
| One whose client leaves before it's read, or a GET, HEAD or OPTIONS whose client leaves while an overloaded server keeps it waiting | None | Wait for the reply |

## What's proved, and what's only tested

A rule that's *proved* holds for every input, and `stet prove` checks the proof. One that's *only tested*
held for the inputs that `stet test --scripts` tries. The tests compare the server with a plain model, and
run the largest inputs through the built program.

That only an author changes stubs, or adds or removes testers, isn't proved. The running server checks it
each time that it writes to its store, and refuses a write that would break it.

### What the proofs leave out

- Reading a request is only tested, but for the one rule about bodies below. That covers finding the
  tester from the key, taking the base URL off, splitting and decoding the path and the query, fetching
  and decoding the headers, reading the body, finding a field in it, and telling that two numbers are
  equal.
- The code around the proved functions is only tested too. That covers whether the routes do anything
  more, the wording of messages, notes and warnings, and what the library does to a response.
- Who counts as an author, and who may use each route, are only tested.
- CORS, which headers reach the stubs, and which requests are refused are only tested, and not in a real
  browser.
- The order and the warnings treat each name as unrelated to the rest, and able to have any value. So a
  stub that needs `card.kind` isn't seen as narrower than one that needs `card`, and can be hidden by it
  with no warning.
- The proofs take the libraries' word for how the store and HTTP work. They don't rule out a panic,
  which fails just that request.

### Stubs

These are proved:
- An accepted definition gives just the conditions and the scenario move that its author wrote.
- Its stub is off just if its `enabled` is `false`.
- A new stub's id is higher than any before it.

Which definitions are accepted is only tested, including that a path can't have a dot segment or a brace.
So is reading a path's pattern, a reply, and the member of a condition such as `{"present":true}`. It's
also only tested that the routes store the result, and that an older program's stubs keep their meaning.

### Bodies

It's proved that a body that begins with `{` or `[`, after any spaces, tabs or line ends, is never read as
a form unless it's labeled as multipart.

It's only tested that other forms are read, that a form has the same fields in either encoding, and that a
form's field is found by its whole name.

### Matching, and turning off

These are proved:
- A call gets a stub's reply just if some stub that's on matches it, given its tester's scenarios.
- Of those stubs, the first in the order under "Which stub answers" answers.
- A stub for just some of another's calls goes before it, whichever is older.
- A stub that's stored as off never answers or moves a scenario.
- Changing just `enabled` changes neither a stub's path, nor its conditions, nor how it ranks.

It's only tested that replacing a stub stores the change and keeps its id, and so that a stub wins the
same ties once it's back on.

### Replies

These are proved:
- The response has the status, headers and body that are stored for the stub, with the echoes filled in.
- The app adds only its default headers, `x-mock-call` and `x-mock-stub`.
- The response is 500 `reply_too_large` instead just if the reply would be over its limits.

What each echo says, how it's escaped, and the default `content-type` are only tested. It's also only
tested that the library sends each header of a stub that's accepted. The library doesn't say which it
leaves out, so the list under "A reply's headers" was found by trying names.

### Scenarios

These are proved:
- A call moves only its own tester's scenario, as the stub that answers says.
- A reset clears just that tester's scenarios.
- A tester is shown their own state in each scenario that a stub names or that they have away from
  `start`, and no other.

Writing that list as JSON is only tested.

### Journals

These are proved:
- A call that gets a reply adds just one entry, at the end of its tester's journal, in the same write
  that moves their scenario.
- The entry has the call's method, path and query, and the stub that answered or none.
- No route edits an entry, leaves a gap, or removes an entry while its tester exists.
- A page of the journal has just that tester's next entries, in order.

It's only tested that a call is handled and saved once when calls overlap, clients hang up, the server
crashes or the disk fills. Telling a call from a preflight, an entry's time, and writing a page as JSON
are only tested too.

### Calls that no stub matches

These are proved:
- The 404 lists the five closest stubs in order, or all of them if there are fewer. NOTES.md says how
  paths are compared.
- Each stub is listed with at least one failure, and with just those conditions that the call failed.
  Being off is one, and comes last.
- Each `got` is right, and so is an exact value's `wanted`.
- There's a `note` just for a missing header that the server can't see, or for a field of a body that
  isn't empty and couldn't be read.

Which words are a typo apart, and which headers the server can't see, are only tested. So are the `wanted`
of a condition that isn't an exact value, and the order of the method, query, header, body and scenario
failures.

### Warnings

These are proved:
- One stub hides another just if it's on, is older, and is for the very same calls.
- A hidden stub never answers.
- Every warning names a hidden stub and one that hides it.
- A hidden stub always gets a warning, even if it's off. So does the stub that hides it, unless that's
  hidden too.

It's only tested that the routes show those warnings.

### Privacy

These are proved:
- What a tester is sent for a call, a reset, their journal or their scenarios doesn't depend on another
  tester's calls, resets, scenarios or journal. Nor does the refusal of an unknown key.
- Erasing a removed tester's journal and scenarios touches nobody else's.

It's only tested that the whole response is the same, whatever another tester does. Nothing checks whether
other testers affect how long a reply takes. They can also overload or fill the server, so that it refuses
calls.

## Working on it

NOTES.md has the rules that must always hold, and the finer points that this page leaves out. AGENTS.md
says where the code, the proofs and the tests are.
