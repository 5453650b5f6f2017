// Starting the server. These tests, and those in scenes/ on each other subject, run the real server
// on a simulated network, disk and clock.
import server/scenarios { anonymous, kill, start }
import ./helpers/harness { with_server }

with scenarios

test "anyone can ask whether the server is up" {
  with_server(() => { expect anonymous().get("/healthz").status() == 200 })
}

// A scene makes the usual folder itself, so DATA has to name another.
fn has_data_folder() -> Bool {
  scenarios.main_host().edit_disk(disk => disk.is_folder("mocks"))
}

test "without a token of 16 bytes, the server says so, and stops before it makes a data folder" {
  settings: List<Str> = each(["DATA=mocks"], ["DATA=mocks", "AUTHOR_TOKEN=just-15-letters"])
  scenarios.run(main, autostart: false, settings: settings, () => {
    since = scenarios.checkpoint()
    start([])
    expect since.exit_codes() == [2] and since.was_logged("AUTHOR_TOKEN")
    expect not has_data_folder()

    start(["AUTHOR_TOKEN=fully-16-letters"])
    expect has_data_folder()
  })
}

test "the server won't start with a credential in BROWSER_HEADERS" {
  with_server(() => {
    kill()
    since = scenarios.checkpoint()
    start([each("BROWSER_HEADERS=authorization", "BROWSER_HEADERS=cookie")])
    expect since.exit_codes() == [2]
  })
}
