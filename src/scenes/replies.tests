// What a stub's reply sends: its echoes and its headers.
import json
import server/scenarios
import ../helpers/harness {
  author, define, new_tester, refusal_in, refusal_of, replace_stub, stub_count, with_server,
}
import ../helpers/senders { Sender }

with scenarios

test "a header can have 8 KB, and a call that makes it larger still moves its scenario" {
  with_server(() => {
    ann = new_tester("ann")
    _ = define(
      `{"path":"/note","scenario":{"name":"note","to":"saved"},"reply":{"headers":{"x-note":"{{body}}"}}}`
    )

    too_long = ann.call("POST", "/note", "a".repeat(8193))
    expect too_long.status() == 500 and too_long.text_at("error") == "reply_too_large"
    expect too_long.header("x-mock-stub") == "1"
    expect ann.journal_lines() == ["1 POST /note 1"] and ann.scenarios() == `{"note":"saved"}`

    longest = ann.call("POST", "/note", "a".repeat(8192))
    expect longest.status() == 200 and longest.header("x-note") == "a".repeat(8192)
  })
}

test "a JSON name isn't filled in, and a call with no body has an empty one with no fields" {
  with_server(() => {
    _ = define(
      `{"path":"/echo","reply":{"json":{"{{method}}":"{{method}}","all":"{{body}}","a":"{{body.a}}"}}}`
    )
    expect new_tester("ann").get("/echo").body == `{"{{method}}":"GET","all":"","a":null}`
  })
}

const name_echo = `{"path":"/echo","reply":{"headers":{"x-q":"{{query.userId}}"},"json":{"q":"{{query.userId}}","n":"{{body.firstName}}"}}}`

test "a reply echoes the call, unless that makes it too large" {
  with_server(() => {
    ann = new_tester("ann")
    reply =
      `{"status":201,"headers":{"location":"/{{path.kind}}/{{body.id}}"},"json":{"got":"{{body}}"}}`
    _ = define(`{"path":"/:kind","reply":` + reply + "}")
    created = ann.call("POST", "/users", `{"id":"a\nb"}`)
    expect created.status() == 201 and created.header("location") == "/users/a%0Ab"
    expect created.body == `{"got":{"id":"a\nb"}}`

    long = ann.call("POST", "/users", `{"id":"` + "a".repeat(9000) + `"}`)
    expect long.status() == 500 and long.text_at("error") == "reply_too_large"
    expect ann.journal_lines() == ["1 POST /users 1", "2 POST /users 1"]
  })
}

test "a placeholder's query or field name keeps its case" {
  with_server(() => {
    ann = new_tester("ann")
    _ = define(name_echo)
    reply = ann.call("POST", "/echo?userid=1&userId=2", `{"firstname":"x","firstName":"Ann"}`)
    expect reply.status() == 200 and reply.body == `{"q":"2","n":"Ann"}`
    expect reply.header("x-q") == "2"
  })
}

test "an echo in a header encodes just what isn't printable ASCII" {
  with_server(() => {
    ann = new_tester("ann")
    _ = define(name_echo)
    for byte in 0..128 {
      sent = "a%{byte.hex(2).upper_ascii()}b"
      reply = ann.get("/echo?userId={sent}")
      is_control = byte < 32 or byte == 127
      expect reply.status() == 200
      expect reply.header("x-q") == if is_control { sent } else { "a{Char(u8(byte))}b" }
    }

    beyond_ascii = "%C2%80%C3%BF%F4%8F%BF%BF"
    expect ann.get("/echo?userId={beyond_ascii}").header("x-q") == beyond_ascii
  })
}

test "a stub's own header replaces the default one of that name, and no other" {
  with_server(() => {
    ann = new_tester("ann")
    _ = define(`{"method":"GET","path":"/doc"}`)
    _ = define(`{"path":"/logo","reply":{"headers":{"Cache-Control":"max-age=60"}}}`)
    for (path, caching) in [("/logo", "max-age=60"), ("/doc", "no-store")] {
      reply = ann.get(path)
      expect reply.header_text.lines().filter(line => line.starts_with("cache-control:"))
        == ["cache-control: {caching}"]
      expect reply.header("content-security-policy") == "sandbox"
    }
  })
}

fn stub_with_many_headers(count: Size) -> Text {
  headers = List.filled_by(count, i => "\"h{i + 1}\":\"v\"").join(",")
  `{"path":"/many","reply":{"headers":{` + headers + "}}}"
}

test "a reply can have 64 headers" {
  with_server(() => {
    _ = refusal_of(stub_with_many_headers(65), "reply.headers")
    expect define(stub_with_many_headers(64)) == 1
    reply = new_tester("ann").get("/many")
    for number in 1..=64 { expect reply.header("h{number}") == "v" }
  })
}

// Beyond those that requests have, these are the names that a server or a proxy might treat
// specially.
const reply_header_names = """
  access-control-allow-credentials access-control-allow-headers access-control-allow-methods
  access-control-allow-origin access-control-expose-headers access-control-max-age allow alt-svc
  connection content-length content-security-policy etag expect host http2-settings keep-alive location
  proxy proxy-authenticate proxy-connection retry-after server set-cookie strict-transport-security
  trailer transfer-encoding vary www-authenticate x-content-type-options x-mock-call x-mock-stub
  """

// The tests' client can't read a reply whose `expect` has any other value.
const header_value = "100-continue"

fn stub_with_header(name: Str, status: Int = 200) -> Text {
  reply =
    json.object().put("status", status).object("headers", json.object().put(name, header_value))
  json.object().put("path", "/h").object("reply", reply).finish()
}

test "a stub can't set http2-settings, which wouldn't be sent" {
  with_server(() => {
    for name in ["http2-settings", "HTTP2-Settings"] {
      stub = `{"path":"/h","reply":{"headers":{"NAME":"x"}}}`.replace("NAME", name)
      expect refusal_of(stub, "reply.headers.{name}").contains("is set by the server")
    }

    expect stub_count() == 0
  })
}

test "however a header's name is spelled, it's either refused or sent" {
  with_server(() => {
    ann = new_tester("ann")
    page = Sender.other_site.acting_for(ann)
    _ = define(`{"path":"/h"}`)

    // These are the marks that a name can have.
    dash = each("-", "_", ".", "!", "#", "$", "%", "&", "'", "*", "+", "^", "`", "|", "~", "--", "")
    for usual in senders.header_names() + reply_header_names.words().map(name => copy name) {
      name = usual.upper_ascii().replace("-", dash)
      replaced = author().put("/stubs/1", stub_with_header(name))
      if replaced.status() == 400 {
        _ = refusal_in(replaced, "reply.headers.{name}")
        continue
      }

      for reply in [ann.get("/h"), page.call("POST", "/h")] {
        expect reply.header_text.lines().has("{name.lower_ascii()}: {header_value}")
      }
    }
  })
}

test "a name that only looks like one of the server's is sent, whatever the status" {
  with_server(() => {
    ann = new_tester("ann")
    _ = define(`{"path":"/h"}`)
    status = each(200, 204, 304, 500)
    for name in [
      "x_mock_call"[..],
      "access_control_allow_origin",
      "content--length",
      "keepalive",
      "http2-setting",
      "x-upgrade",
      "content-type",
      "content-encoding",
    ] {
      replace_stub(1, stub_with_header(name, status))
      for method in ["GET", "HEAD"] { expect ann.call(method, "/h").header(name) == header_value }
    }
  })
}
