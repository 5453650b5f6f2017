// Each kind of condition on a query, a header or a body's field.
import json
import server/scenarios
import ../helpers/harness {
  TestTester, all_warnings, author, closest_in, crash_and_restart, define, new_tester, refusal_of,
  stub_count, with_server,
}
import ../helpers/samples { front_end_api, more_pages, paged, stub_json, with_front_end_api }
import ../helpers/senders { Sender }

with scenarios

fn check_paging(tester: TestTester) {
  for (query, stub) in [
    ("", "1"),
    ("?Page=2", "1"),
    ("?page=9", "2"),
    ("?page", "2"),
    ("?page=4", "3"),
    ("?page=3", "4"),
    ("?x=1&page=%32&page=3", "5"),
  ] {
    expect tester.stub_for("/items{query}") == stub
  }
}

test "a query is decoded as echoes decode it, and a stub's names and values aren't" {
  with_server(() => {
    ann = new_tester("ann")
    _ = define(`{"path":"/a","query":{"f[a]":"b c","%41":"a+b"}}`)
    for query in ["f[a]=b+c&%2541=a%2Bb", "%2541=a%2bb&x&f%5Ba%5D=b%20c&f[a]=d"] {
      expect ann.get("/a?{query}").status() == 200
    }

    expect ann.get("/a?f[a]=B+c&f[a]=b+c&%41=a%2Bb").json_at("closest.0.failed")
      == `[{"condition":"query","name":"f[a]","wanted":"b c","got":"B c"},`
        + `{"condition":"query","name":"%41","wanted":"a+b","got":null}]`
  })
}

test "a name is present even if its value is empty, null, a list or an object" {
  with_server(() => {
    ann = new_tester("ann")
    for (kind, name) in [("query", "a"), ("headers", "X-B"), ("body", "a")] {
      for is_present in [true, false] {
        _ = define("\{\"path\":\"/{kind}\",\"{kind}\":\{\"{name}\":\{\"present\":{is_present}}}}")
      }
    }

    for query in ["a", "a=", "b&a=1"] { expect ann.stub_for("/query?{query}") == "1" }
    for query in ["", "?", "?A=1&b=a"] { expect ann.stub_for("/query{query}") == "2" }

    sends_empty = TestTester { ..ann, client: scenarios.TestClient { headers: [("x-b", " ")] } }
    expect sends_empty.stub_for("/headers") == "3" and ann.stub_for("/headers") == "4"

    for value in [`""`[..], "null", "false", "[]", `{}`] {
      expect ann.stub_for("/body", "POST", "\{\"a\":{value}}") == "5"
    }

    for body in [""[..], `{}`, "5", `{"b":{"a":1}}`] {
      expect ann.stub_for("/body", "POST", body) == "6"
    }
  })
}

test "a header that can't be seen is lacking, but a body that can't be read fails every condition" {
  with_server(() => {
    page = Sender.other_site.acting_for(new_tester("ann")).with_header("cookie", "a=b")
    _ = define(
      `{"path":"/a","headers":{"cookie":{"present":false}},"body":{"a":{"present":false}}}`
    )
    _ = define(`{"path":"/a","query":{"a":{"present":true}},"headers":{"cookie":{"present":true}}}`)
    expect page.stub_for("/a?a") == "1"

    unread = page.call("POST", "/a", "\{")
    expect unread.int_at("closest.0.failed.size") == 1
    expect unread.text_at("closest.0.failed.0.wanted") == `{"present":false}`
    expect unread.json_at("closest.0.failed.0.got") == "null"
    expect unread.text_at("closest.0.failed.0.note").starts_with("The body couldn't be read")
    expect unread.json_at("closest.1.failed.0")
      == `{"condition":"query","name":"a","wanted":"{\"present\":true}","got":null}`
    expect unread.text_at("closest.1.failed.1.note").contains("can't see this header")

    expect page.call("POST", "/a", `{"a":[]}`).json_at("closest.0.failed")
      == `[{"condition":"body","name":"a","wanted":"{\"present\":false}","got":"a list"}]`
  })
}

test "of prefixes that match, the one with the most bytes of its own answers" {
  with_server(() => {
    ann = new_tester("ann")
    _ = define(`{"path":"/a","body":{"a":{"present":true}}}`)
    _ = define(`{"path":"/a","body":{"a":{"starts_with":"\"\n"}}}`)
    _ = define(`{"path":"/a","body":{"b":{"starts_with":"€"}}}`)
    _ = define(`{"path":"/a","body":{"a":"\"\n"}}`)
    for (body, stub) in [
      (`{"a":"\""}`, "1"),
      (`{"a":"\u0022\n."}`, "2"),
      (`{"a":"\"\n.","b":"€5"}`, "3"),
      (`{"a":"\"\n","b":"€5"}`, "4"),
    ] {
      expect ann.stub_for("/a", "POST", body) == stub
    }

    expect ann.get("/a").text_at("closest.1.failed.0.wanted") == `{"starts_with":"\"\n"}`
  })
}

test "a page is answered by the narrowest stub that allows it" { with_front_end_api(check_paging) }

test "a search is answered by the narrowest stub that allows it, or is told what it failed" {
  with_front_end_api(ann => {
    for (query, stub) in [
      ("q=new", "6"),
      ("q=new+year", "7"),
      ("q=new%20york", "8"),
      ("q=c%2B%2B", "8"),
      ("q=new+york&f%5Blang%5D=", "9"),
    ] {
      expect ann.stub_for("/search?{query}") == stub
    }

    miss = ann.get("/search?q=New")
    expect closest_in(miss) == [6, 7, 8, 9, 1]
    expect miss.json_at("closest.0.failed")
      == `[{"condition":"query","name":"q","wanted":"{\"starts_with\":\"new\"}","got":"New"}]`
    expect miss.json_at("closest.3.failed")
      == `[{"condition":"query","name":"f[lang]","wanted":"{\"present\":true}","got":null}]`
  })
}

test "a stub can ask for any bearer token, or for none" {
  with_front_end_api(ann => {
    page = Sender.other_site.acting_for(ann)
    expect ann.with_header("authorization", "Bearer abc").stub_for("/me") == "10"
    expect ann.stub_for("/me") == "11" and page.stub_for("/me") == "11"
    expect page.with_header("authorization", "Basic abc").stub_for("/me") == "11"

    miss = ann.with_header("authorization", "Basic abc").get("/me")
    expect closest_in(miss)[..2] == [10, 11]
    for at, wanted in [`{"starts_with":"Bearer "}`[..], `{"present":false}`] {
      expect miss.json_at("closest.{at}.failed")
        == `[{"condition":"header","name":"authorization","wanted":`
          + json.quote(wanted)
          + `,"got":"Basic abc"}]`
    }
  })
}

test "a stub can ask for a missing email, or for some kind of one" {
  with_front_end_api(ann => {
    for (body, stub) in [
      (`{}`, "12"),
      ("", "12"),
      (`{"email":null}`, "13"),
      (`{"email":["a"]}`, "13"),
      (`{"email":"1"}`, "13"),
      (`{"email":"ann"}`, "14"),
      (`{"email":1.0}`, "15"),
    ] {
      expect ann.stub_for("/signup", "POST", body) == stub
    }

    expect ann.post_form("/signup", "email=ann").header("x-mock-stub") == "14"

    miss = ann.call("POST", "/signup", `{"email":"ann",}`)
    expect closest_in(miss)[..4] == [12, 13, 14, 15]
    for at in 0..4 {
      expect miss.int_at("closest.{at}.failed.size") == 1
      expect miss.json_at("closest.{at}.failed.0.got") == "null"
      expect miss.text_at("closest.{at}.failed.0.note").starts_with("The body couldn't be read")
    }
  })
}

test "any other condition is refused, with its name" {
  with_front_end_api(_ => {
    for condition in [
      "2"[..],
      `{}`,
      `{"present":"yes"}`,
      `{"present":true,"starts_with":"a"}`,
      `{"starts_with":""}`,
      `{"one_of":[]}`,
      `{"one_of":[2]}`,
      `{"regex":"a"}`,
    ] {
      _ = refusal_of(paged(condition), "query.page")
    }

    nested = stub_json("/a", "body", "user", `{"name":"ann"}`)
    expect refusal_of(nested, "body.user").contains("user.name")
    _ = refusal_of(stub_json("/a", "headers", "X-A", "2"), "headers.X-A")

    names = List.filled_by(33, i => "\"{i}\":\"a\"").join(",")
    _ = refusal_of(`{"path":"/a","query":{` + names + "}}", "query")
    expect stub_count() == 15
  })
}

test "after a restart, conditions are shown as they were written, and match as they did" {
  with_front_end_api(ann => {
    added = more_pages.map(condition => paged(condition))
    for stub in added { _ = define(stub) }
    crash_and_restart()

    for at, stub in front_end_api() + added {
      shown = author().get("/stubs/{at + 1}")
      for name, value in json.decode<Map<Text, json.Tree>>(stub) {
        expect shown.json_at("definition.{name}") == value.json()
      }
    }

    check_paging(ann)
    expect all_warnings().size == 4
  })
}
