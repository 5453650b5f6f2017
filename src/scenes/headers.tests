// How a call's headers reach the stubs, whoever sends them and in whichever encoding.
import json
import server/scenarios { anonymous }
import ../helpers/harness { closest_in, define, got_by, new_tester, remove_stub, with_server }
import ../helpers/samples { define_signed_in_api }
import ../helpers/senders { Credentials, Method, Sender }

with scenarios

test "a script's GET needn't have a bearer token to be matched, echoed and journaled" {
  with_server(() => {
    ann = new_tester("ann")
    define_signed_in_api()
    me = ann.with_header("authorization", "Token abc").get("/me")
    expect me.status() == 200 and me.body == `{"name":"Ann"}`
    for sent in ["abc", "Bearer"] {
      expect ann.with_header("authorization", sent).get("/echo").body == "[{sent}]"
    }

    expect ann.journal_lines() == ["1 GET /me 1", "2 GET /echo 2", "3 GET /echo 2"]
    expect anonymous().with_header("authorization", "Token abc").get("/stubs").status() == 401
  })
}

test "whoever sends it, no call is turned away for its credentials" (credentials: Credentials) {
  with_server(() => {
    ann = new_tester("ann")
    _ = define(
      `{"path":"/*","reply":{"headers":{"x-got":"[{{header.authorization}}|{{header.cookie}}]"}}}`
    )

    var journal = List<Text>()
    for sender in Sender.all {
      for method in Method.all {
        reply = credentials.sent_by(sender.acting_for(ann)).call(method.text, "/{sender.name}")
        expect reply.status() == 200
        journal.push("{journal.size + 1} {method.text} /{sender.name} 1")
        if not sender.is_foreign {
          expect reply.header("x-got") == "[{credentials.authorization()}|{credentials.cookie()}]"
        }
      }
    }

    expect ann.journal_lines() == journal
  })
}

test "a header that's sent is matched, or else the miss says that it can't be seen" {
  with_server(() => {
    (sender, method) = (each(Sender.all), each("GET", "POST"))
    client = sender.acting_for(new_tester("ann"))
    for name in senders.header_names() {
      id = define(`{"path":"/NAME","headers":{"NAME":"abc"}}`.replace("NAME", name))
      sent = client.with_header(name, "abc").call(method, "/{name}")
      if sender.can_send(name) {
        expect sent.header("x-mock-stub") == "{id}"
        unsent = client.with_header(name, "").call(method, "/{name}")
        expect unsent.status() == 404 and not unsent.contains(`"note"`)
      } else {
        expect sent.json_at("closest.0.failed.0.got") == "null"
        expect sent.text_at("closest.0.failed.0.note").contains("can't see this header")
      }

      remove_stub(id)
    }
  })
}

test "a miss has a note for a header that the server can't see, and for no other" {
  with_server(() => {
    ann = new_tester("ann")
    define_signed_in_api()
    missing = `{"condition":"header","name":"authorization","wanted":"Token abc","got":null}`
    unsent = ann.get("/me")
    expect closest_in(unsent)[0] == 1
    expect unsent.json_at("closest.0.failed") == "[{missing}]"

    page = Sender.other_site.acting_for(ann)
    unseen = page.with_header("authorization", "Token abc").get("/me")
    expect unseen.status() == 404 and unseen.int_at("closest.0.failed.size") == 1
    expect unseen.json_at("closest.0.failed.0.got") == "null"
    expect unseen.text_at("closest.0.failed.0.note")
      == "The server can't see this header on a call whose Origin is another site, so send a bearer token, or call through a dev proxy that removes Origin."

    wrong = page.with_header("authorization", "Bearer x").get("/me")
    expect wrong.status() == 404
    expect wrong.json_at("closest.0.failed") == "[{missing.replace("null", `"Bearer x"`)}]"

    proxy =
      Sender.plain_proxy.acting_for(ann).with_header("cookie", "sid=1").with_header("x-tenant", "t")
    cart = proxy.call("POST", "/cart", `{"item":1}`)
    expect closest_in(cart)[0] == 3
    expect cart.int_at("closest.0.failed.size") == 2
    for at in 0..2 {
      expect cart.text_at("closest.0.failed.{at}.note").contains("a dev proxy that removes Origin")
    }

    expect proxy.with_header("origin", "").call("POST", "/cart", `{"item":1}`).status() == 200
    expect ann.journal_lines() == [
      "1 GET /me null", "2 GET /me null", "3 GET /me null", "4 POST /cart null", "5 POST /cart 3",
    ]
  })
}

test "another site's bearer token can't be seen if it's Latin-1, and the miss says so" {
  with_server(() => {
    ann = new_tester("ann")
    _ = define(`{"path":"/me","headers":{"authorization":"Bearer é"}}`)
    token = concat(["Bearer ", [0xe9]])
    expect ann.get_with_lines("/me", "authorization", [token]).status() == 200
    miss = Sender.other_site.acting_for(ann).get_with_lines("/me", "authorization", [token])
    expect got_by(miss, 1, "authorization") == "null with a note"
  })
}

test "a header with an accent matches, whether it's sent as Latin-1 or UTF-8" {
  with_server(() => {
    ann = new_tester("ann")
    _ = define(
      `{"path":"/who","headers":{"x-user":"José"},"reply":{"text":"{{header.x-user}}","headers":{"x-seen":"{{header.x-user}}"}}}`
    )

    (latin1, utf8) = (concat(["Jos", [0xe9]]), concat(["Jos", [0xc3, 0xa9]]))
    for value in [latin1, utf8] {
      reply = ann.get_with_lines("/who", "x-user", [value])
      expect reply.status() == 200 and reply.bytes() == utf8
      expect reply.header("x-seen") == "Jos%C3%A9"
    }

    other = ann.get_with_lines("/who", "x-user", [concat(["Jos", [0xe8]])])
    expect got_by(other, 1, "x-user") == "Josè"
    expect got_by(ann.get_with_lines("/who", "x-user", [latin1, utf8]), 1, "x-user") == "José, José"
  })
}

test "every byte above ASCII is its own character in a header that isn't UTF-8" {
  with_server(() => {
    ann = new_tester("ann")
    _ = define(`{"path":"/a","reply":{"text":"{{header.a}}"}}`)
    for byte in 0x80..=0xff {
      reply = ann.get_with_lines("/a", "a", [concat([[u8(byte)], " é", [u8(byte)]])])
      expect reply.body == "{Char(u8(byte))} Ã©{Char(u8(byte))}"
    }
  })
}

// One line of a header, which a sender wrote in UTF-8, or in Latin-1 with a byte for each
// character.
type HeaderLine = utf8(Text) | latin1(List<u8>)

// Returns the line's bytes, and the text that they stand for.
fn HeaderLine.sent_and_meant(self) -> (List<u8>, Text) {
  match self {
    :utf8(drawn) => {
      text = "<{drawn.first_bytes(100).bytes.filter(c => c >= ' ' and c != 0x7f).utf8_lossy()}>"
      (copy text.bytes, text)
    }
    :latin1(drawn) => {
      bytes = concat(["<", drawn.first_items(100).filter(c => c >= ' ' and c != 0x7f), ">"])

      // Latin-1 that's also valid UTF-8 can't be told from it.
      text = bytes.utf8().map(same => copy same) else bytes.map(c => "{Char(c)}").join("")
      (bytes, text)
    }
  }
}

test "each line of any header is matched, echoed and shown as the text that its sender meant" (
  first: HeaderLine,
  others: List<HeaderLine>,
) {
  lines = ([first] + others.first_items(3)).map(line => line.sent_and_meant())
  (sent, meant) = (lines.map(line => copy line.0), lines.map(line => copy line.1).join(", "))
  with_server(() => {
    ann = new_tester("ann")
    _ = define(
      `{"path":"/a","headers":{"a":` + json.quote(meant) + `},"reply":{"text":"{{header.a}}"}}`
    )
    _ = define(`{"path":"/b","headers":{"a":"b"}}`)
    reply = ann.get_with_lines("/a", "a", sent)
    expect reply.status() == 200 and reply.bytes() == meant.bytes
    expect got_by(ann.get_with_lines("/b", "a", sent), 2, "a") == meant
  })
}
