// Nothing that a tester is sent depends on another tester.
import server/scenarios
import ../helpers/harness { TestTester, define, new_tester, with_server }
import ./model

with scenarios

// What Ann does, and what Bo does just before it.
type Deed = call(model.Ask) | journal | scenarios | reset
data Turn { anns: Deed, bos: [Deed; 2] }

// Returns all that the tester is sent, other than times.
fn Deed.done_by(self, tester: TestTester) -> Text {
  reply = match self {
    :call(ask) => ask.sent_by(tester)
    :journal => tester.journal()
    :scenarios => tester.client.get("/tester/{tester.key}/scenarios")
    :reset => tester.reset()
  }

  // A time has no set length, so the body's length is left out too.
  headers = reply.header_text.lines()
    .filter(line => not line.starts_with("date:") and not line.starts_with("content-length:"))
  body = reply.body.split(',').filter(member => not member.starts_with(`"at":`))
  "{reply.status()} {headers} {body}"
}

// `two_worlds` can't finish on this server, so two testers play Ann's part, one after the other.
test "a tester is sent the same, whatever another does meanwhile" (
  rules: [model.Rule; 6],
  turns: List<Turn>,
) {
  set_time_limit(5m)
  with_server(() => {
    for rule in rules { _ = define(rule.json()) }
    alone = new_tester("ann")
    sent_alone = turns.map(turn => turn.anns.done_by(alone))

    (ann, bo) = (new_tester("ann"), new_tester("bo"))
    for at, turn in turns {
      for deed in turn.bos { _ = deed.done_by(bo) }
      expect turn.anns.done_by(ann) == sent_alone[at]
    }
  })
}
