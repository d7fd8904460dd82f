import system { FakeLog, FakeStdout }

test "the demo zooms from the whole country to the mall's fan" {
  var stdout = FakeStdout.new()
  code = with Console = edit stdout, Log = FakeLog.new() { main() }
  picture = stdout.out.utf8_lossy()
  expect code == 0
  expect picture.contains(">zoom 5, ") and picture.contains(">zoom 17, ")
  expect picture.count("stroke=") >= mall_store_count
  expect picture.contains(">page 1 of 1<")
}

test "the demo frames a search, and then goes to a result in the mall" {
  var stdout = FakeStdout.new()
  _ = with Console = edit stdout, Log = FakeLog.new() { main() }
  screens = stdout.out.utf8_lossy().split_text("<svg x=").map(screen => Text(screen))
  [_, _, _, _, _, framed, arrived] = screens else panic("there are six screens")
  expect framed.contains(">zoom 4, ") and framed.count("#ffb300") == 1
  expect arrived.contains(">zoom 17, ") and arrived.count("#ffb300") == 1

  // The fan has a line for each of the mall's four bakeries.
  expect arrived.count("#b0bec5") == 4
}
