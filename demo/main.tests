import system { FakeLog, FakeStdout }

test "the demo's estimates are close to the truth, and its ranges hold it" {
  set_time_limit(120s)
  var stdout = FakeStdout.new()
  code = with Console = edit stdout, Log = FakeLog.new() { main() }
  expect code == 0
  expect stdout.out.utf8_lossy().lines() == [
    "lookups: 100",
    "size: withheld, with only 0 repeat encounters",
    "nodes known: 100",
    "bestseller: 12.9%, from 6.4% to 23.9% (truly 10.9%)",
    "on sale: 35.0%, from 17.0% to 56.9% (truly 30.0%)",
    "1 to 3 links: 38.3%, from 14.9% to 66.7% (truly 40.0%)",
    "4 to 7 links: 46.0%, from 20.0% to 75.4% (truly 43.3%)",
    "8 to 31 links: 14.7%, from 6.9% to 29.0% (truly 15.6%)",
    "caution: Some starts aren't known to be joined, and if they aren't, small separate parts may count for far too much and the ranges don't allow for it, so allow more lookups, or give fewer starts if you gave many.",
    "one-way link: 20 to 10000",
    "",
    "lookups: 5000",
    "size: about 96438 (truly 100000)",
    "size range: from 66889 to 139040",
    "bestseller: 10.9%, from 9.8% to 12.1% (truly 10.9%)",
    "on sale: 31.2%, from 29.5% to 32.9% (truly 30.0%)",
    "1 to 3 links: 39.6%, from 37.1% to 42.2% (truly 40.0%)",
    "4 to 7 links: 43.5%, from 39.8% to 47.2% (truly 43.3%)",
    "8 to 31 links: 15.8%, from 14.4% to 17.2% (truly 15.6%)",
    "one-way link: 20 to 10000",
  ]
}
