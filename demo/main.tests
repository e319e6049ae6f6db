import system { FakeLog, FakeStdout }

test "peaks are still found after a replacement, a removal and a sort" {
  var stdout = FakeStdout.new()
  code = with Console = edit stdout, Log = FakeLog.new() { main() }
  expect code == 0
  expect stdout.out.utf8_lossy()
    == "Everest, Aconcagua, Fuji\nEverest: 8849 m\nFuji: 3776 m\nBen Nevis: not listed\n"
}
