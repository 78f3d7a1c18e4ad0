test "a plan is read with its split, sample, window and grace" {
  expect parse_command("PLAN pickup split=2/1 sample=900 window=1d grace=10m")
    == :plan("pickup", Plan { split: Split { a: 2, b: 1 }, sample: 900, window: 24h, grace: 10m })
}

test "a plan reads back as it's written" (written: Plan) {
  expect parse_command("PLAN pickup {written.settings()}") == :plan("pickup", written)
}

test "a bad plan is refused for the part that's wrong" {
  (good, bad, rejection) = each(
    ("PLAN", "plan", Rejection.unknown_command),
    (" grace=0s", "", Rejection.bad_arguments),
    ("pickup", "pick/up", Rejection.bad_name),
    ("50/50", "100/0", Rejection.bad_split),
    ("50/50", "50", Rejection.bad_split),
    ("50/50", "1/1001", Rejection.bad_split),
    ("sample=10", "sample=0", Rejection.bad_sample),
    ("sample=10", "sample=1000001", Rejection.bad_sample),
    ("sample=10", "10", Rejection.bad_sample),
    ("1h", "0s", Rejection.bad_window),
    ("1h", "3600", Rejection.bad_window),
    ("grace=0s", "grace=-1s", Rejection.bad_grace),
  )
  line = "PLAN pickup split=50/50 sample=10 window=1h grace=0s".replace(good, bad)
  _ = parse_command(line) catch reason {
    expect reason == rejection
    return
  }

  panic("{line} was accepted")
}
