import system { FakeLog, FakeStdout }

test "the demo advises on four carts, and recommends for four" {
  var stdout = FakeStdout.new()
  code = with Console = edit stdout, Log = FakeLog.new() { main() }
  expect code == 0
  expect stdout.out.utf8_lossy() == """
    50000 orders are gone, and 648 bytes are left.
    pasta: in 22318 orders
      add parmesan? 18265 of those did
      add butter? 11815 of those did
      add basil? 9787 of those did
    pasta + basil: in 9787 orders
      add parmesan? 8146 of those did
      add tomatoes? 7850 of those did
      add butter? 2744 of those did
    tea + jam: in 1605 orders
      add bread? 1291 of those did
      add butter? 1285 of those did
      add milk? 1283 of those did
    bread + caviar: in fewer than 100 orders
    Any cart gets recommendations, even one that's rare.
    bread + butter + caviar:
      8145 of the 11792 who bought bread and butter took jam
      11751 of the 22175 who bought bread took milk
      11877 of the 22490 who bought butter took parmesan
    Now jam is out of stock.
    bread + butter + caviar:
      11751 of the 22175 who bought bread took milk
      11877 of the 22490 who bought butter took parmesan
      11815 of the 22490 who bought butter took pasta
    caviar:
      22490 of the 50000 who shopped here took butter
      22426 of the 50000 who shopped here took parmesan
      22378 of the 50000 who shopped here took milk
    Honey is new, and can stand in for jam.
    bread + butter + caviar:
      8145 of the 11792 who bought bread and butter took jam
        We're out of that, so try honey.
      11751 of the 22175 who bought bread took milk
      11877 of the 22490 who bought butter took parmesan

    """
}
