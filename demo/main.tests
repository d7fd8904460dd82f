import system { FakeLog, FakeStdout }

test "the demo zooms from the whole country to the mall's fan" {
  var stdout = FakeStdout.new()
  code = with Console = edit stdout, Log = FakeLog.new() { main() }
  picture = stdout.out.utf8_lossy()
  expect code == 0
  expect picture.contains(">zoom 5, ") and picture.contains(">zoom 17, ")
  expect picture.count("stroke=") >= mall_store_count
  expect picture.contains(">page 1 of 1<")
}
