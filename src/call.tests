import ./helpers/calls { spelled }

test "a header is found in any case, and its lines are joined" {
  call = Call("GET", "/a?b=c?d", [("X-Tag", "red"), ("x-tag", "Blue")], "")
  expect spelled(call, :header("x-tag")) == "red, Blue"
  expect spelled(call, :header("x-other")) is none
  expect call.path == "/a" and call.query == "b=c?d"
}

test "no body or path causes a panic" (body: List<u8>, sample: json.Sample, path: Text) {
  headers: List<(Str, [u8])> = [("content-type", "application/x-www-form-urlencoded")]
  _ = Call("POST", path, headers, body).value_of(:field(path))
  _ = Call("POST", path, headers, sample.tree().json()).value_of(:field(path))
}
