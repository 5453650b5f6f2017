// Starting the server. These tests, and those in scenes/ on each other subject, run the real server
// on a simulated network, disk and clock.
import server/scenarios { kill, start }
import ./helpers/harness { with_server }

with scenarios

test "the server won't start with a credential in BROWSER_HEADERS" {
  with_server(() => {
    kill()
    since = scenarios.checkpoint()
    start([each("BROWSER_HEADERS=authorization", "BROWSER_HEADERS=cookie")])
    expect since.exit_codes() == [2]
  })
}
