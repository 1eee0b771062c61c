import system { FakeLog, FakeStdout }

test "the verb settles a sheep's number, and the mirrors match the body" {
  var stdout = FakeStdout.new()
  code = with Console = edit stdout, Log = FakeLog.new() { main() }
  expect code == 0
  expect stdout.out.utf8_lossy() == """
    sheep sleeps: the subject is singular
    dogs sleeps: subject.number can't be both plural and singular
    ordered: car [body: red, engine: electric]
    built:   car [body: #1 red, engine: electric [power: small], mirrors: #1]
    meets the order: true, is standard: false

    """
}
