import system { FakeLog, FakeStdout }

test "the demo's estimates are close to the truth" {
  set_time_limit(120s)
  var stdout = FakeStdout.new()
  code = with Console = edit stdout, Log = FakeLog.new() { main() }
  expect code == 0
  expect stdout.out.utf8_lossy().lines() == [
    "lookups: 5000",
    "size: about 98449 (truly 100000)",
    "bestseller: 10.9% (truly 10.9%)",
    "on sale: 31.2% (truly 30.0%)",
    "1 to 3 links: 39.6% (truly 40.0%)",
    "4 to 7 links: 43.5% (truly 43.3%)",
    "8 to 31 links: 15.8% (truly 15.6%)",
    "one-way link: 20 to 10000",
  ]
}
