// What a call is told when no stub matches it. The notes on a miss are in headers.tests and
// bodies.tests.
import server/scenarios
import ../helpers/harness { closest_in, define, new_tester, with_server }

with scenarios

test "an unmatched call is told the closest stubs, and the conditions that each failed" {
  with_server(() => {
    ann = new_tester("ann")
    expect ann.get("/a").body
      == `{"error":"no_match","message":"no stub matches GET /a","closest":[]}`

    _ = define(`{"method":"POST","path":"/health"}`)
    _ = define("""
      \{"method":"PUT", "path":"/orders/:id", "headers":\{"x-key":"a","x-ok":"1"},
      "body":\{"count":2,"ok":true}, "scenario":\{"name":"shop","from":"open"}}
      """)
    _ = define(`{"method":"GET","path":"/orders/:id"}`)

    reply = ann.with_header("x-ok", "1").call("POST", "/orders/7", `{"count":"2","ok":true}`)
    expect closest_in(reply) == [3, 2, 1]
    expect reply.text_at("closest.1.path") == "/orders/:id"
    expect reply.json_at("closest.1.failed")
      == "["
        + [
          `{"condition":"method","wanted":"PUT","got":"POST"}`,
          `{"condition":"header","name":"x-key","wanted":"a","got":null}`,
          `{"condition":"body","name":"count","wanted":"2","got":"\"2\""}`,
          `{"condition":"scenario","name":"shop","wanted":"open","got":"start"}`,
        ].join(",")
        + "]"
    expect reply.json_at("closest.2.failed")
      == `[{"condition":"path","wanted":"/health","got":"/orders/7"}]`
  })
}

test "a miss shows a one_of as it was written, unless it has just one distinct value" {
  with_server(() => {
    _ = define("""
      \{"path":"/a", "query":\{"a":\{"one_of":["b", "a", "b"]}, "b":\{"one_of":["c", "c"]}},
      "body":\{"a":\{"one_of":["1", 1.0, null]}, "b":\{"one_of":["c"]}}}
      """)
    miss = new_tester("ann").get("/a")
    expect [0, 1, 2, 3].map(at => miss.text_at("closest.0.failed.{at}.wanted"))
      == [`{"one_of":["b","a","b"]}`, "c", `{"one_of":["1",1,null]}`, `"c"`]
  })
}
