import system { FakeLog, FakeStdout }

test "the demo prints its summary" {
  var stdout = FakeStdout.new()
  code = with Console = edit stdout, Log = FakeLog.new() { main() }
  expect code == 0
  expect stdout.out.utf8_lossy() == """
    We welcome the **red**, **blue** and **green** teams.
    Players came from New York and New Haven.
    They play rounds 1 and 2 in Albany, New York; Salem, Oregon; or Boston.
    Lunch is bread and either tomato or onion soup.
    At stake are the first- and second-place medals.
    In full: the first-place medal / the second-place medal

    """
}
