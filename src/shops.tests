// Runs the real main with plans that name their shops. The numbered cases are those of the ticket
// that added them.
import tasks
import server/scenarios { power_loss, set_disk_fault, start, write_bytes }
import ./main

with scenarios

const shops: List<Text> = ["centro", "norte", "sur"]
const settings = "split=50/50 sample=200 window=1h grace=0s"

fn at(time: Str) -> Text { "2026-11-02T{time}Z" }

fn token(client: Str) -> Text { "{client}-0123456789abcdef" }

// The client called spare has norte's second token.
fn shop_tokens(names: [Text]) -> Text {
  pairs = names.map(name => "{name}:{token(name)}")
  "SHOP_TOKENS={pairs.join(",")},norte:{token("spare")}"
}

fn send(connection: Str, request: Str) -> Text {
  write_bytes(connection, "{request}\n", 10s).bytes().utf8_lossy().trim_end()
}

// Opens a connection, which has the client's name.
fn sign_in(client: Str) {
  expect send(client, "AUTH {token(client)}")
    == if client == "ana" { "OK analyst" } else { "OK shop" }
}

fn reconnect(client: Str) {
  scenarios.close(client)
  sign_in(client)
}

// Runs `scenario` once pickup is planned for norte and sur, with ana and each shop signed in.
fn with_pickup(scenario: fn()) {
  arguments: List<Text> = [
    "--listen",
    "127.0.0.1:8090",
    shop_tokens(shops),
    "ANALYST_TOKENS=ana:{token("ana")}",
  ]
  scenarios.run(main.main, settings: arguments, () => {
    for client in shops + ["ana"] { sign_in(client) }
    expect plan("pickup", "shops=sur,norte") == "OK"
    scenario()
  })
}

fn restart(with_shops: [Text] = shops) {
  power_loss()
  start([shop_tokens(with_shops)])
  reconnect("ana")
}

fn plan(name: Str, ending: Str) -> Text { send("ana", "PLAN {name} {settings} {ending}") }

// Returns the rest of each line of the result that begins with this word.
fn result_lines(word: Str, name: Str = "pickup") -> List<Text> {
  send("ana", "RESULT {name}")
    .lines()
    .filter_map(line => line.strip_prefix("{word} ").map(rest => Text(rest)))
}

fn exposure(shopper: Str, design: Str, time: Str = "18:00:00") -> Text {
  "EXPOSURE pickup {shopper} {design} {at(time)}"
}

fn order(shopper: Str) -> Text { "ORDER pickup {shopper} {at("18:00:00")}" }

fn report(time: Str = "19:00:00") -> Text { "SENT pickup {at(time)}" }

// The shoppers are named for their design, and numbered from `first`.
fn exposures(design: Str, count: Size, first: Int = 0) -> List<Text> {
  List.filled_by(count, i => exposure("{design}-{first + i}", design))
}

fn orders(design: Str, count: Size, first: Int = 0) -> List<Text> {
  List.filled_by(count, i => order("{design}-{first + i}"))
}

// Expects each of them to be confirmed.
fn send_all(shop: Str, requests: [Text]) {
  confirmations = "OK\n".repeat(requests.size)
  reply = scenarios.write_bytes_until(
    shop,
    "{requests.join("\n")}\n",
    10s,
    arrived => arrived.bytes().size >= confirmations.size,
  )
  expect reply.bytes() == confirmations
}

fn has_usual_verdict() -> Bool {
  send("ana", "RESULT pickup")
    .contains("\nverdict winner B\ndifference B-A=20.00 points, 95% range 6.14 to 32.81\n")
}

// Returns each shop's name and counts.
fn shares() -> List<Text> {
  result_lines("shop").map(line => line.words().list()[..3].join(" "))
}

fn marks() -> List<Text> {
  result_lines("shop").map(line => Text(line.words().list()[3].trim_prefix("sent=")))
}

// Returns the reasons that the verdict is withheld, without their explanations.
fn reasons() -> List<Text> { result_lines("reason").map(line => Text(line.cut(':').0)) }

// ## Plans

test "a plan's shops are fixed, in any order, and have to have tokens (case 5)" {
  with_pickup(() => {
    expect plan("pickup", "shops=norte,sur") == "OK"
    for ending in ["shops=norte", ""] { expect plan("pickup", ending) == "ERR plan_is_fixed" }
    for list in ["", "norte,", "norte,norte", "oeste", "ana"] {
      for name in ["pickup", "delivery"] { expect plan(name, "shops={list}") == "ERR bad_shops" }
    }

    expect result_lines("plan") == ["split=50/50 sample=200 window=1h0m0s grace=0s shops=norte,sur"]
    expect send("ana", "RESULT delivery") == "ERR no_such_experiment"
  })
}

test "a plan can be repeated after one of its shops has lost its token (case 5)" {
  with_pickup(() => {
    before = send("ana", "RESULT pickup")
    restart(["centro", "norte"])
    expect plan("pickup", "shops=norte,sur") == "OK"
    expect send("ana", "RESULT pickup") == before
    expect plan("delivery", "shops=norte,sur") == "ERR bad_shops"
  })
}

test "a plan has room for 50 of the longest names" {
  names = List.filled_by(51, i => i.zero_pad(64))
  with_pickup(() => {
    restart(names)
    expect plan("p".repeat(64), "shops={names.join(",")}") == "ERR bad_shops"
    expect plan("p".repeat(64), "shops={names[..50].join(",")}") == "OK"
    expect result_lines("plan", "p".repeat(64))[0].ends_with(" shops={names[..50].join(",")}")
  })
}

test "only a plan that names shops may be longer than other lines, and it has a limit too" {
  (request, limit) = each(
    ("PLAN delivery {settings} shops=norte", 4_274),
    ("PLAN delivery {settings}", 1_024),
    ("CLOSE pickup force", 1_024),
  )
  with_pickup(() => {
    expect send("ana", request.pad_end(limit)) == "OK"
    reply = write_bytes("ana", "{request.pad_end(limit + 1)}\n", 1s)
    expect reply.bytes() == "ERR too_long\n" and reply.is_closed()
  })
}

// ## Events

test "a shop that the plan doesn't name is refused, and changes nothing (case 5)" {
  with_pickup(() => {
    before = send("ana", "RESULT pickup")
    for request in [exposure("s-1", "A"), order("s-1"), report()] {
      expect send("centro", request) == "ERR not_in_plan"
    }

    expect send("ana", "RESULT pickup") == before
  })
}

test "closed comes before not_in_plan, and that before future_time" {
  with_pickup(() => {
    request =
      "{each("EXPOSURE pickup s-1 A", "ORDER pickup s-1", "SENT pickup")} {Clock.now() + 1h}"
    expect send("norte", request) == "ERR future_time"
    expect send("centro", request) == "ERR not_in_plan"
    expect send("ana", "CLOSE pickup force") == "OK"
    for shop in shops { expect send(shop, request) == "ERR closed" }
  })
}

test "a plan that names no shops takes events from any, even one that no plan could name" {
  with_pickup(() => {
    restart(["norte/2"])
    sign_in("norte/2")
    expect plan("delivery", "shops=norte/2") == "ERR bad_shops"
    expect plan("delivery", "") == "OK"
    expect send("norte/2", order("s-1").replace("pickup", "delivery")) == "OK"
  })
}

// ## Each shop's counts

test "a shop that's unbalanced is pointed out, and withholds nothing (case 4)" {
  with_pickup(() => {
    send_all("norte", exposures("A", 80) + exposures("B", 20) + orders("A", 40))
    send_all("sur", exposures("A", 20, first: 80) + exposures("B", 80, first: 20) + orders("B", 60))
    for shop in ["norte", "sur"] { send_all(shop, [report()]) }
    expect has_usual_verdict()
    expect result_lines("shop") == [
      "norte A=80 B=20 sent=2026-11-02T19:00:00Z unbalanced",
      "sur A=20 B=80 sent=2026-11-02T19:00:00Z unbalanced",
    ]
  })
}

test "a shopper's shop doesn't depend on whose exposure arrived first (case 4)" {
  with_pickup(() => {
    for shop in each(["sur", "norte"], ["norte", "sur"]) { send_all(shop, [exposure("s-1", "A")]) }
    expect shares() == ["norte A=1 B=0", "sur A=0 B=0"]

    send_all("sur", [exposure("s-1", "A", each("17:59:59", "17:59:59.999999999"))])
    expect shares() == ["norte A=0 B=0", "sur A=1 B=0"]
    restart()
    expect shares() == ["norte A=0 B=0", "sur A=1 B=0"]
  })
}

// ## Reports

test "a mark is the latest time that any of the shop's tokens reported, and is kept (case 3)" {
  with_pickup(() => {
    sign_in("spare")
    expect send("norte", report("20:00:00")) == "OK"
    expect send("spare", report("19:00:00")) == "OK"
    expect send("norte", "SENT pickup {Clock.now() + 1h}") == "ERR future_time"
    expect send("norte", "SENT pickup soon") == "ERR bad_time"
    expect send("norte", "SENT pickup") == "ERR bad_arguments"
    expect send("norte", "{report()} now") == "ERR bad_arguments"
    expect send("norte", report().replace("pickup", "pick/up")) == "ERR bad_name"
    expect send("norte", report().replace("pickup", "delivery")) == "ERR no_such_experiment"
    expect send("ana", report()) == "ERR unknown_command"

    restart()
    expect reasons() == ["sample_incomplete"]
    expect result_lines("shop")
      == ["norte A=0 B=0 sent=2026-11-02T20:00:00Z", "sur A=0 B=0 sent=none"]
  })
}

test "a report can be streamed among events, and one from before the mark still counts" {
  with_pickup(() => {
    send_all("norte", [exposure("s-1", "A"), report("19:00:00.000000001"), report(), order("s-1")])
    send_all("sur", ["SENT pickup 2026-11-02T13:00:00.250-06:00", exposure("s-2", "B")])
    expect marks() == [at("19:00:00.000000001"), at("19:00:00.25")]
    expect shares() == ["norte A=1 B=0", "sur A=0 B=1"]
    expect result_lines("converted") == ["1"]
  })
}

test "a plan that names no shops takes no reports" {
  with_pickup(() => {
    expect plan("delivery", "") == "OK"
    for time in [at("19:00:00"), "{Clock.now() + 1h}"] {
      expect send("norte", "SENT delivery {time}") == "ERR not_in_plan"
    }
  })
}

test "shops that report at once don't overwrite each other's marks, or their own" {
  with_pickup(() => {
    sign_in("spare")
    reports: [(Str, Str)] = [("norte", "20:00:00"), ("spare", "19:00:00"), ("sur", "18:30:00")]
    replies =
      simulate(only: [], () => tasks.map(reports, ((shop, time)) => send(shop, report(time))))
    expect replies == ["OK", "OK", "OK"]
    expect marks() == [at("20:00:00"), at("18:30:00")]
  })
}

test "whatever fails, a confirmed mark is kept, and none is ahead of the order before it" {
  with_pickup(() => {
    send_all("norte", [exposure("s-1", "A"), report("17:00:00")])
    replies = simulate(() => send("norte", "{order("s-1")}\n{report()}"))

    restart()
    if replies.ends_with("\nOK") or marks()[0] != at("17:00:00") {
      expect marks()[0] == at("19:00:00") and result_lines("converted") == ["1"]
    }
  })
}

test "a report doesn't overtake an order that wasn't saved (case 6)" {
  with_pickup(() => {
    set_disk_fault(:full)
    expect send("norte", order("s-1")) == "ERR try_again"
    expect send("norte", report()) == "ERR try_again"

    set_disk_fault(:ok)
    expect send("norte", report()) == "ERR reconnect"
    expect marks() == ["none", "none"]
    expect send("norte", order("s-1")) == "OK"
    expect send("norte", report()) == "ERR reconnect"

    reconnect("norte")
    for shop in ["norte", "sur"] { expect send(shop, report()) == "OK" }
    expect marks() == [at("19:00:00"), at("19:00:00")]
  })
}

test "whatever was told to try again, only a report that would have been taken gets reconnect" {
  with_pickup(() => {
    for name in ["delivery", "ended"] { expect plan(name, "shops=norte") == "OK" }
    expect plan("south", "shops=sur") == "OK"
    expect send("ana", "CLOSE ended force") == "OK"
    send_all("norte", [report()])
    set_disk_fault(:full)
    unsaved = each(order("s-1"), report("20:00:00")).replace("pickup", "delivery")
    expect send("norte", unsaved) == "ERR try_again"

    set_disk_fault(:ok)
    requests = [
      report("18:00:00"),
      exposure("s-1", "A"),
      report("20:00:00"),
      report().replace("pickup", "ended"),
      report().replace("pickup", "south"),
      "SENT pickup {Clock.now() + 1h}",
    ]
    expect send("norte", requests.join("\n"))
      == "ERR reconnect\nOK\nERR reconnect\nERR closed\nERR not_in_plan\nERR future_time"
    expect marks() == [at("19:00:00"), "none"]
  })
}

test "a report that's sent while an order's save is failing doesn't overtake it" {
  with_pickup(() => {
    set_disk_fault(:slow(2s))
    for request in [order("s-1"), report()] {
      expect write_bytes("norte", "{request}\n", 200ms).bytes().is_empty()
    }

    set_disk_fault(:error)
    expect write_bytes("norte", "", 5s).bytes() == "ERR try_again\nERR try_again\n"
    set_disk_fault(:ok)
    scenarios.wait(5s)
    expect send("norte", report()) == "ERR reconnect"
    expect marks() == ["none", "none"]
  })
}
