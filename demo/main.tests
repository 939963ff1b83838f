import system { FakeLog, FakeStdout }

test "the demo's blocks are intact, and its days have the winners that it says" {
  set_time_limit(120s)
  var stdout = FakeStdout.new()
  code = with Console = edit stdout, Log = FakeLog.new() { main() }
  printed = stdout.out.utf8_lossy()
  expect code == 0 and printed.count("intact") == 9
  expect printed.contains("""
    Release day: 7 requests a round, most of them for drive 0.
             served  unserved  mean wait  99th  longest  drive reads
    parity     2100         0        1.0     1        1         3574
    copies     2100         0       43.9   103      105         2015
    planned    2100         0        1.0     1        2         2099

    The same day, with drives 0 and 4 failed.
             served  unserved  mean wait  99th  longest  drive reads
    parity     2100         0       12.4    26       26         3865
    copies     2100         0      181.8   448      454         1907
    planned    2100         0        1.0     1        2         2099

    A busy day with no favorite: 11 requests a round, spread evenly.
             served  unserved  mean wait  99th  longest  drive reads
    parity     3300         0       45.1    85       86         5019
    copies     3300         0        1.2     3        4         3299
    planned    3300         0        1.2     3        4         3299

    A shifting day: 7 requests a round, and a new favorite every 75 rounds.
             served  unserved  mean wait  99th  longest  drive reads
    parity     2100         0        1.0     1        2         3575
    copies     2100         0       17.3    63       66         2066
    planned    2100         0       17.3    63       66         2066

    Release day again, but the release is published while spare drive 4 is down.
             served  unserved  mean wait  99th  longest  drive reads
    parity     2100         0        1.0     1        1         4100
    copies     2100         0       89.8   217      220         2212
    planned    2100         0        1.0     1        2         2355
    """)
}
