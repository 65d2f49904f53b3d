import system { FakeLog, FakeStdout }

test "the demo advises on four carts" {
  var stdout = FakeStdout.new()
  code = with Console = edit stdout, Log = FakeLog.new() { main() }
  expect code == 0
  expect stdout.out.utf8_lossy() == """
    50000 orders are gone, and 648 bytes are left.
    pasta: in 22318 orders
      add parmesan? 18265 of those did
      add butter? 11815 of those did
      add basil? 9787 of those did
    pasta + basil: in 9787 orders
      add parmesan? 8146 of those did
      add tomatoes? 7850 of those did
      add butter? 2744 of those did
    tea + jam: in 1605 orders
      add bread? 1291 of those did
      add butter? 1285 of those did
      add milk? 1283 of those did
    bread + caviar: in fewer than 100 orders

    """
}
