// The clients that the scenes share.
import server/scenarios { TestClient, as_user }

const token = "a-token-for-the-authors"

pub const token_setting = "AUTHOR_TOKEN={token}"

pub fn author() -> TestClient {
  as_user("author").with_header("authorization", "Bearer {token}")
}

// Returns the new stub's id.
pub fn define(definition: Str) -> Int {
  reply = author().post("/stubs", definition)
  expect reply.status() == 201
  reply.int_at("id")
}
