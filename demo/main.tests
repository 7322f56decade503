import system { FakeLog, FakeStdout }

test "the demo's merged table moves from Japan to Quebec, and its answers stay right" {
  var stdout = FakeStdout.new()
  with Console = edit stdout, Log = FakeLog.new() { main() }
  expect stdout.out.utf8_lossy() == """
    The nearest layer decides.
      Quebec greeting: Bienvenue (from Quebec)
      Quebec phone: +1 416 555 0142 (from Canada)
      Quebec freephone: hidden by Canada
      Quebec fax: not set
    The busiest office gets a merged table.
      10,000 pages for Japan: ようこそ | +64 4 555 0100 | 0800 555 010
      merged: Japan (48 of 64 bytes)
      10,000 pages for Quebec: Bienvenue | +1 416 555 0142
      merged: Quebec (48 of 64 bytes)
    A change reaches every office that inherits it, merged or not.
      Japan freephone: 0800 555 020 (from Board)
      Quebec freephone: hidden by Canada
    Canada stops hiding it.
      Quebec freephone: 0800 555 020 (from Board)

    """
}
