// A server of mock endpoints. README.md describes its API, and NOTES.md the rules that must hold.

import cores
import keys
import settings
import system
import server/auth
import server/config
import server/http
import server/saved_state
import server/saved_state_disk
import ./mock
import ./progress
import ./promises/privacy  // so that its claims are proved
import ./state { database }
import ./stubs
import ./testers

fn add_routes(edit router: http.Router<Text>, page_headers: [http.HeaderName]) {
  mock.add_routes(edit router, page_headers)
  router.any_origin(group => progress.add_routes(edit group))
  stubs.add_routes(edit router)
  testers.add_routes(edit router)
  router.health("/healthz", () => true)
}

fn author_token() -> keys.Key {
  token = Keys.get("AUTHOR_TOKEN") else fail settings.invalid("AUTHOR_TOKEN", "it isn't set")
  if not keys.has_min_size(token, 16) {
    fail settings.invalid("AUTHOR_TOKEN", "it must have at least 16 bytes")
  }

  token
}

// Returns the headers, beyond the usual ones, that a page on another origin may send its mocks.
fn browser_headers() -> List<http.HeaderName> {
  config.list("BROWSER_HEADERS").map(name => {
    http.HeaderName.of(name.lower_ascii())
      else fail settings.invalid("BROWSER_HEADERS", "it must be a list of header names")
  })
}

fn sign_in(request: http.SignInRequest, token: keys.Key) -> auth.SignIn<Text> {
  proof = auth.verify_key("AUTHOR_TOKEN", request.bearer(), token) catch e {
    return auth.key_unavailable(e)
  }

  // Only the mock endpoints let in a guest.
  auth.any_guest("", auth.by_proof(proof, 0))
}

fn main() {
  system.private_file_modes()  // so that this machine's other users can't read what it saves
  host = settings.host("HOST") else "127.0.0.1"
  port = settings.port("PORT") else 8080
  token = author_token()
  page_headers = browser_headers()
  http_config = http.Config {
    logged_params: ["id"],
    // The largest stub, or the largest call among the most stubs, takes about half a second.
    cpu: 2s,
    // Front ends send made-up tokens to their mocks, and the real one is too long to guess.
    unlimited_guesses: http.allow_unlimited_guesses(),
  }

  // Check the settings first, since opening the data may upgrade it, and that can't be undone.
  http_config.validate(host)
  with saved_state.Store = saved_state_disk.open(database) {
    cores.each(config.core_count(port), _ => {
      http.serve(
        host,
        port,
        http_config,
        request => sign_in(request, token),
        http.coded_errors,
        router => add_routes(edit router, page_headers),
        store: database.upkeep(),
      )
    })
  }
}
