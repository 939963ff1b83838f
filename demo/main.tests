import system { FakeLog, FakeStdout }

test "the demo's blocks are intact, and parity and planned copies win on release day" {
  set_time_limit(120s)
  var stdout = FakeStdout.new()
  code = with Console = edit stdout, Log = FakeLog.new() { main() }
  printed = stdout.out.utf8_lossy()
  expect code == 0 and printed.count("intact") == 9
  expect printed.contains("""
    Release day: 7 requests a round, most of them for drive 0.
             served  unserved  mean wait  99th  longest  drive reads
    parity     2100         0        1.0     1        1         3574
    copies     2100         0       43.9   103      105         2015
    planned    2100         0        1.0     1        2         2099
    """)
}
