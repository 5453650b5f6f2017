// How a call's body is read, as JSON or as a form, and what a miss says if it can't be.
import codec
import server/scenarios
import ../helpers/forms { multipart_body, multipart_type }
import ../helpers/harness { closest_in, define, got_by, new_tester, with_server }

with scenarios

const anns_avatar = `{"method":"POST","path":"/avatar","body":{"user":"ann"},"reply":{"status":201,"json":{"photo":"{{body.photo}}","all":"{{body}}"}}}`

const refusing_signup = `{"path":"/signup","body":{"email":{"present":false}},"scenario":{"name":"signup","to":"refused"},"reply":{"status":422}}`

// This is {"user":"ann"}.
const gzipped_json = "1f8b0800000000000203ab562a2d4e2d52b2524acccb53aa0500eca1bcdc0e000000"

fn avatar_upload() -> List<u8> {
  photo = forms.file("photo", "me.png", List.filled_by(1_500_000, i => u8.wrap(i)))
  multipart_body([forms.text("user", "ann"), photo, forms.text("user", "bo")])
}

test "a GET's body is matched too" {
  with_server(() => {
    ann = new_tester("ann")
    _ = define(`{"path":"/search","body":{"word":"tea"}}`)
    expect ann.call("GET", "/search", `{"word":"tea"}`).status() == 200
  })
}

test "an upload is matched on its fields, and they're echoed" {
  with_server(() => {
    ann = new_tester("ann")
    _ = define(anns_avatar)
    uploaded = ann.post("/avatar", multipart_type, avatar_upload())
    expect uploaded.status() == 201
    expect uploaded.body == `{"photo":"me.png","all":{"user":"ann","photo":"me.png"}}`

    no_photo = multipart_body([forms.text("user", "ann"), forms.file("photo", "", "")])
    for reply in [
      ann.post(
        "/avatar",
        multipart_type.replace("multipart/form-data", "Multipart/Form-Data"),
        no_photo,
      ),
      ann.post("/avatar", "Application/X-WWW-Form-Urlencoded", "user=ann"),
    ] {
      expect reply.status() == 201 and reply.body == `{"photo":null,"all":{"user":"ann"}}`
    }
  })
}

test "a form's field is found by its whole name, and JSON's by its path" {
  with_server(() => {
    ann = new_tester("ann")
    _ = define(`{"path":"/pay","body":{"card.kind":"visa"},"reply":{"text":"{{body.card.kind}}"}}`)
    for reply in [
      ann.post_form("/pay", "card.kind=visa"),
      ann.post("/pay", multipart_type, multipart_body([forms.text("card.kind", "visa")])),
      ann.post_form("/pay", `{"card":{"kind":"visa"}}`),
    ] {
      expect reply.status() == 200 and reply.body == "visa"
    }

    expect got_by(ann.post_form("/pay", "card.kind=amex"), 1, "card.kind") == `"amex"`
    for body in [`{"card.kind":"visa"}`[..], "card[kind]=visa"] {
      expect got_by(ann.post_form("/pay", body), 1, "card.kind") == "null"
    }
  })
}

test "a form's field with a dot in its name isn't missing, and isn't inside another" {
  with_server(() => {
    ann = new_tester("ann")
    _ = define(`{"path":"/check","body":{"card.kind":{"present":false}}}`)
    expect ann.post_form("/check", "card=visa").status() == 200
    expect got_by(ann.post_form("/check", "card.kind=visa"), 1, "card.kind") == `"visa"`

    _ = define(`{"path":"/flat","body":{"card\\.kind":"visa","card":{"present":false}}}`)
    for body in ["card.kind=visa"[..], `{"card.kind":"visa"}`] {
      expect ann.post_form("/flat", body).status() == 200
    }
  })
}

test "a miss says when the body couldn't be read" {
  with_server(() => {
    ann = new_tester("ann")
    _ = define(anns_avatar)
    gzipped = codec.from_hex(gzipped_json) else panic("it's hex")
    for reply in [
      ann.call("POST", "/avatar", `{"user":"ann",}`),
      ann.call("POST", "/avatar", `{"user":"ann","a":1,"a":2}`),
      ann.call("POST", "/avatar", "[object Object]"),
      ann.with_header("content-encoding", "gzip").post("/avatar", "application/json", gzipped),
      ann.post("/avatar", multipart_type, avatar_upload()[..750_000]),
      ann.post("/avatar", "multipart/form-data", avatar_upload()),
    ] {
      expect closest_in(reply)[0] == 1
      expect reply.json_at("closest.0.failed")
        == `[{"condition":"body","name":"user","wanted":"\"ann\"","got":null,"note":"`
          + "The body couldn't be read: it has to be uncompressed, and either valid JSON that repeats no name and is at most 100 deep, a URL-encoded form that doesn't begin with \{ or [, or a well-formed multipart form with at most 1,000 parts and 8 KB of headers in each."
          + `"}]`
    }

    expect ann.journal_lines() == List.filled_by(6, i => "{i + 1} POST /avatar null")
  })
}

test "a miss has no note if the body was empty, or was read" {
  with_server(() => {
    ann = new_tester("ann")
    _ = define(anns_avatar)
    for (reply, got) in [
      (ann.call("POST", "/avatar"), "null"[..]),
      (ann.call("POST", "/avatar", `{}`), "null"),
      (ann.call("POST", "/avatar", "5"), "null"),
      (ann.post("/avatar", multipart_type, multipart_body([forms.text("name", "ann")])), "null"),
      (ann.post("/avatar", multipart_type, multipart_body([forms.text("user", "bo")])), `"\"bo\""`),
    ] {
      expect closest_in(reply)[0] == 1
      expect reply.json_at("closest.0.failed")
        == `[{"condition":"body","name":"user","wanted":"\"ann\"","got":` + got + "}]"
    }
  })
}

test "JSON with a slip in it can't be read, even if it's labeled as a form" {
  with_server(() => {
    ann = new_tester("ann")
    _ = define(refusing_signup)
    for body in [
      `{"email":"a@b.c","n":1,"n":2}`[..],
      `{"email":"a@b.c",}`,
      " \n\{\"email\":\"a@b.c\",}",
      "[a]=1",
      "[".repeat(101) + "]".repeat(101),
    ] {
      expect got_by(ann.post_form("/signup", body), 1, "email") == "null with a note"
    }

    expect ann.journal_lines() == List.filled_by(5, i => "{i + 1} POST /signup null")
    expect ann.scenarios() == `{"signup":"start"}`
  })
}

test "good JSON and real forms are read under a form's label, but no field is found in bad JSON" {
  with_server(() => {
    ann = new_tester("ann")
    _ = define(refusing_signup)
    expect got_by(ann.post_form("/signup", `{"email":"a@b.c"}`), 1, "email") == `"a@b.c"`
    for body in [`{"n":1}`[..], `name={x}`, "%5Ba%5D=1"] {
      expect ann.post_form("/signup", body).status() == 422
    }

    _ = define(`{"path":"/admin","body":{"role":"admin"}}`)
    expect ann.post_form("/admin", "role=admin").status() == 200
    miss = ann.post_form("/admin", `{"n":1,"n":2,"u":"/a?b=1&role=admin&c"}`)
    expect got_by(miss, 2, "role") == "null with a note"

    _ = define(`{"path":"/echo","reply":{"json":"{{body}}"}}`)
    expect ann.post_form("/echo", `{"a":1,}`).body == `"{\"a\":1,}"`
    expect ann.post_form("/echo", "card.kind=visa").body == `{"card.kind":"visa"}`
  })
}
