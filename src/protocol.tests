test "a plan is read with its split, sample, window and grace" {
  expect parse_command("PLAN pickup split=2/1 sample=900 window=1d grace=10m")
    == :plan("pickup", Plan { split: Split { a: 2, b: 1 }, sample: 900, window: 24h, grace: 10m })
}

test "a plan reads back as it's written" (written: Plan) {
  expect parse_command("PLAN pickup {written.settings()}") == :plan("pickup", written)
}

test "a bad plan is refused for the part that's wrong" {
  (good, bad, rejection) = each(
    ("PLAN", "plan", Rejection.unknown_command),
    (" grace=0s", "", Rejection.bad_arguments),
    ("pickup", "pick/up", Rejection.bad_name),
    ("50/50", "100/0", Rejection.bad_split),
    ("50/50", "50", Rejection.bad_split),
    ("50/50", "1/1001", Rejection.bad_split),
    ("sample=10", "sample=0", Rejection.bad_sample),
    ("sample=10", "sample=1000001", Rejection.bad_sample),
    ("sample=10", "10", Rejection.bad_sample),
    ("1h", "0s", Rejection.bad_window),
    ("1h", "3600", Rejection.bad_window),
    ("grace=0s", "grace=-1s", Rejection.bad_grace),
  )
  line = "PLAN pickup split=50/50 sample=10 window=1h grace=0s".replace(good, bad)
  _ = parse_command(line) catch reason {
    expect reason == rejection
    return
  }

  panic("{line} was accepted")
}

const short_plan = "PLAN pickup split=50/50 sample=10 window=1h grace=0s"

test "a plan's shops are put in byte order" {
  expect parse_command("{short_plan} shops=sur,norte-2,Zona,norte,10,9") is :plan(_, read)
    and read.settings().ends_with(" grace=0s shops=10,9,Zona,norte,norte-2,sur")
}

test "a plan names 1 to 50 different shops, in one last word" {
  fifty = List.filled_by(50, i => "shop-{i}").join(",")
  expect parse_command("{short_plan} shops={fifty}") is :plan(_, read) and read.shops.size == 50
  for list in [
    "",
    ",",
    "norte,",
    ",norte",
    "norte,sur,norte",
    "no/rte",
    "n".repeat(65),
    "{fifty},x",
  ] {
    expect parse_command("{short_plan} shops={list}") fails :bad_shops
  }

  for ending in ["norte", "SHOPS=norte", "shops=norte sur", "shops=norte shops=sur"] {
    expect parse_command("{short_plan} {ending}") fails :bad_arguments
  }
}

test "the only word that can follow CLOSE's name is force" {
  expect parse_command("CLOSE pickup force") == :force_close("pickup")
  expect parse_command("CLOSE force") == :close("force")
  expect parse_command("CLOSE pickup {each("now", "FORCE", "force force")}") fails :bad_arguments
}

test "an event's time is read with its offset from UTC" {
  noon = Moment.from_seconds(1_799_344_800)
  (at, later) = (time.Timestamp.of(noon), time.Timestamp.of(noon + 250ms))
  expect parse_message("EXPOSURE pickup s-1 B 2027-01-07T12:00:00-06:00")
    == :event(Event { experiment: "pickup", shopper: "s-1", action: :saw(:b), at })
  expect parse_message("ORDER pickup s-1 2027-01-07T18:00:00.250Z")
    == :event(Event { experiment: "pickup", shopper: "s-1", action: :ordered, at: later })
}

test "a time is kept to the nanosecond" {
  expect parse_message("ORDER pickup s-1 2027-01-07T18:00:00.000001999Z") is :event(order)
    and order.at == time.Timestamp.from_nanos(1_799_344_800_000_001_999)
}

test "a bad event is refused for the part that's wrong" {
  expect parse_message("") fails :unknown_command
  expect parse_message([0xff]) fails :unknown_command
  expect parse_message("ORDER pickup s-1") fails :bad_arguments
  expect parse_message("ORDER pickup ana@example.com 2027-01-07T18:00:00Z") fails :bad_shopper
  expect parse_message("ORDER pickup {"s".repeat(65)} 2027-01-07T18:00:00Z") fails :bad_shopper
  expect parse_message("ORDER pickup s-1 2027-01-07T18:00:00") fails :bad_time
  expect parse_message("EXPOSURE pickup s-1 C 2027-01-07T18:00:00Z") fails :bad_design
}

test "no line makes a parser panic" (line: List<u8>) {
  _ = parse_sign_in(line) catch _ {}
  _ = parse_command(line) catch _ {}
  _ = parse_message(line) catch _ {}
}
