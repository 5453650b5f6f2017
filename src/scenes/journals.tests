// A tester's journal has each of their calls once, in order, whatever fails.
import tasks
import server/scenarios { anonymous, set_disk_fault, wait }
import ../helpers/harness { crash_and_restart, define, new_tester, remove_stub, with_server }

with scenarios

test "a journal has its own tester's calls in order, each with its stub or none" {
  with_server(() => {
    (ann, bo) = (new_tester("ann"), new_tester("bo"))
    _ = define(`{"path":"/a"}`)
    _ = ann.get("/a?page=2")
    _ = bo.call("HEAD", "/a")
    repeater = ann.with_header("idempotency-key", "k")
    for _ in 0..2 { _ = repeater.call("POST", "/b%20c", "\{") }
    remove_stub(1)
    crash_and_restart()

    expect ann.journal_lines() == ["1 GET /a 1", "2 POST /b%20c null", "3 POST /b%20c null"]
    expect bo.journal_lines() == ["1 HEAD /a 1"]
    expect ann.journal().text_at("calls.0.query") == "page=2"
    expect ann.journal().is_time_near("calls.0.at", 0s)
    page = ann.journal("?after=1&limit=1")
    expect page.int_at("calls.size") == 1 and page.int_at("calls.0.number") == 2
    expect page.int_at("total") == 3 and ann.journal("?after=3").int_at("calls.size") == 0
    expect anonymous().get("/tester/{ann.id}/journal").status() == 404
  })
}

test "a journal's page has the next calls, wherever it starts and ends" {
  with_server(() => {
    (ann, bo) = (new_tester("ann"), new_tester("bo"))
    for number in 1..=4 {
      for tester in [ann, bo] { _ = tester.get("/a?{tester.id}={number}") }
    }

    for tester in [ann, bo] {
      for after in [0, 1, 3, 4, 5, Int.max_value()] {
        for limit in [1, 2, 4, 1000] {
          page = tester.journal("?after={after}&limit={limit}")
          shown =
            List.filled_by(Size(page.int_at("calls.size")), at => page.text_at("calls.{at}.query"))
          later = [1, 2, 3, 4].filter(number => number > after)
          expect shown == later.first_items(Size(limit)).map(number => "{tester.id}={number}")
          expect page.int_at("total") == 4
        }
      }
    }

    expect ann.journal(each("?after=-1", "?limit=0", "?limit=1001")).status() == 400
  })
}

// Inside `simulate`, each run has a different fault: a crash, a power loss, a full disk and so on.
// It expects a GET to work on a full disk, which a journaled one can't, so a later test has that.
test "whatever fails, an answered call is in the journal once, and no call is in it twice" {
  with_server(() => {
    ann = new_tester("ann")
    _ = define(`{"path":"/:n"}`)
    replies = simulate(() => tasks.map_index(3, i => ann.call("POST", "/{i}")))
    lines = ann.journal_lines()
    for i, line in lines { expect line.starts_with("{i + 1} ") }
    for i, reply in replies {
      expect lines.count(line => line.contains(" /{i} ")) <= 1
      if reply.end is :status(200) {
        expect lines.has("{reply.header("x-mock-call")} POST /{i} 1")
      }
    }
  })
}

test "an answered GET is in the journal once, after a crash or a power loss too" {
  with_server(() => {
    ann = new_tester("ann")
    _ = define(`{"path":"/a"}`)
    reply = simulate(except: [:disk_full], () => ann.get("/a"))
    lines = ann.journal_lines()
    expect lines == ["1 GET /a 1"] or (lines.is_empty() and reply.end is not :status(200))
  })
}

// The server works on 512 requests at once, and the rest wait. The library drops a GET whose client
// leaves while it's waiting, as README.md says.
test "a call is journaled even if its client hangs up while the server is busy" {
  with_server(() => {
    ann = new_tester("ann")
    (method, count) = each(("GET", 512), ("POST", 600))
    hasty = ann.with_timeout(100ms)
    set_disk_fault(:slow(2s))
    _ = tasks.map_index(count, _ => hasty.call(method, "/a"))
    set_disk_fault(:ok)
    wait(1m)
    expect ann.journal().int_at("total") == count
  })
}

test "a request that an overloaded server turns away isn't a call" {
  with_server(() => {
    ann = new_tester("ann")

    // A call that's taken may then wait 40 s for this disk.
    (method, late_status) = each(("GET", 504), ("POST", 404))
    patient = ann.with_timeout(1h)
    set_disk_fault(:slow(20s))
    statuses = tasks.map_index(1200, _ => patient.call(method, "/a").status())
    set_disk_fault(:ok)
    expect statuses.has(503)
      and statuses.all(status => status is 404 | 503 or status == late_status)
    expect ann.journal().int_at("total") == statuses.count(status => status != 503)
  })
}

test "a call that can't be journaled isn't answered" {
  with_server(() => {
    ann = new_tester("ann")
    _ = define(`{"path":"/a"}`)
    set_disk_fault(:full)
    expect ann.get("/a").status() == 507 and ann.journal_lines().is_empty()
    set_disk_fault(:ok)
    expect ann.get("/a").status() == 200 and ann.journal_lines() == ["1 GET /a 1"]
  })
}
