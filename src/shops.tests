// Runs the real main with plans that name their shops.
import tasks
import server/scenarios { power_loss, set_disk_fault, start, write_bytes }
import ./tests/harness {
  exposure, exposures, has_usual_verdict, order, orders, reasons, reconnect, restart, result_lines,
  send, send_all, shop_tokens, shops, sign_in, usual_events, usual_time, with_plan,
}

with scenarios

const settings = "split=50/50 sample=200 window=1h grace=0s"

fn at(time: Str) -> Text { "2026-11-02T{time}Z" }

// Runs `scenario` once pickup is planned for norte and sur.
fn with_pickup(scenario: fn()) { with_plan("window=1h grace=0s shops=sur,norte", scenario) }

// Afterward, only these shops have tokens, and only ana is signed in.
fn restart_with_shops(names: [Text]) {
  power_loss()
  start([shop_tokens(names)])
  reconnect("ana")
}

fn plan(name: Str, ending: Str) -> Text { send("ana", "PLAN {name} {settings} {ending}") }

fn report(time: Str = "19:00:00") -> Text { "SENT pickup {at(time)}" }

fn both_report(time: Str = "19:00:00") {
  for shop in ["norte", "sur"] { send_all(shop, [report(time)]) }
}

// Returns each shop's name and counts.
fn shares() -> List<Text> {
  result_lines("shop").map(line => line.words().list()[..3].join(" "))
}

fn marks() -> List<Text> {
  result_lines("shop")
    .map(line => Text(line.words().filter_map(word => word.strip_prefix("sent="))[0]))
}

// ## Plans

test "a plan's shops are fixed, in any order, and have to have tokens" {
  with_pickup(() => {
    expect plan("pickup", "shops=norte,sur") == "OK"
    for ending in ["shops=norte", ""] { expect plan("pickup", ending) == "ERR plan_is_fixed" }
    for list in ["", "norte,", "norte,norte", "oeste", "ana"] {
      for name in ["pickup", "delivery"] { expect plan(name, "shops={list}") == "ERR bad_shops" }
    }

    expect result_lines("plan") == ["split=50/50 sample=200 window=1h0m0s grace=0s shops=norte,sur"]
    expect send("ana", "RESULT delivery") == "ERR no_such_experiment"
  })
}

test "a plan can be repeated after one of its shops has lost its token" {
  with_pickup(() => {
    before = send("ana", "RESULT pickup")
    restart_with_shops(["centro", "norte"])
    expect plan("pickup", "shops=norte,sur") == "OK"
    expect send("ana", "RESULT pickup") == before
    expect plan("delivery", "shops=norte,sur") == "ERR bad_shops"
  })
}

test "a plan has room for 50 of the longest names" {
  names = List.filled_by(51, i => i.zero_pad(64))
  with_pickup(() => {
    restart_with_shops(names)
    expect plan("p".repeat(64), "shops={names.join(",")}") == "ERR bad_shops"
    expect plan("p".repeat(64), "shops={names[..50].join(",")}") == "OK"
    expect result_lines("plan", "p".repeat(64))[0].ends_with(" shops={names[..50].join(",")}")
  })
}

test "only a plan that names shops may be longer than other lines, and it has a limit too" {
  (request, limit) = each(
    ("PLAN delivery {settings} shops=norte", 4_274),
    ("PLAN delivery {settings}", 1_024),
    ("CLOSE pickup force", 1_024),
  )
  with_pickup(() => {
    expect send("ana", request.pad_end(limit)) == "OK"
    reply = write_bytes("ana", "{request.pad_end(limit + 1)}\n", 1s)
    expect reply.bytes() == "ERR too_long\n" and reply.is_closed()
  })
}

// ## Events

test "a shop that the plan doesn't name is refused, and changes nothing" {
  with_pickup(() => {
    before = send("ana", "RESULT pickup")
    for request in [exposure("s-1", "A"), order("s-1"), report()] {
      expect send("centro", request) == "ERR not_in_plan"
    }

    expect send("ana", "RESULT pickup") == before
  })
}

test "closed comes before not_in_plan, and that before future_time or old_time" {
  with_pickup(() => {
    (time, refusal) = each((Clock.now() + 1h, "ERR future_time"), (Moment.epoch(), "ERR old_time"))
    request = "{each("EXPOSURE pickup s-1 A", "ORDER pickup s-1", "SENT pickup")} {time}"
    expect send("norte", request) == refusal
    expect send("centro", request) == "ERR not_in_plan"
    expect send("ana", "CLOSE pickup force") == "OK"
    for shop in shops { expect send(shop, request) == "ERR closed" }
  })
}

test "a plan that names no shops takes events from any, even one that no plan could name" {
  with_pickup(() => {
    restart_with_shops(["norte/2"])
    sign_in("norte/2")
    expect plan("delivery", "shops=norte/2") == "ERR bad_shops"
    expect plan("delivery", "") == "OK"
    expect send("norte/2", order("s-1").replace("pickup", "delivery")) == "OK"
  })
}

// ## Each shop's counts

test "a shop that's a little unbalanced is pointed out, and withholds nothing" {
  with_pickup(() => {
    send_all("norte", exposures("A", 60) + exposures("B", 20) + orders("A", 40))
    send_all("sur", exposures("A", 40, first: 60) + exposures("B", 80, first: 20) + orders("B", 60))
    both_report()
    expect has_usual_verdict()
    expect result_lines("shop") == [
      "norte A=60 B=20 converted=60 sent=2026-11-02T19:00:00Z unbalanced",
      "sur A=40 B=80 converted=40 sent=2026-11-02T19:00:00Z unbalanced",
    ]
  })
}

test "a shopper's shop doesn't depend on whose exposure arrived first" {
  with_pickup(() => {
    for shop in each(["sur", "norte"], ["norte", "sur"]) { send_all(shop, [exposure("s-1", "A")]) }
    expect shares() == ["norte A=1 B=0", "sur A=0 B=0"]

    send_all("sur", ["EXPOSURE pickup s-1 A {at(each("17:59:59", "17:59:59.999999999"))}"])
    expect shares() == ["norte A=0 B=0", "sur A=1 B=0"]
    restart()
    expect shares() == ["norte A=0 B=0", "sur A=1 B=0"]
  })
}

// ## Reports

test "a mark is the latest time that any of the shop's tokens reported, and is kept" {
  with_pickup(() => {
    sign_in("spare")
    expect send("norte", report("20:00:00")) == "OK"
    expect send("spare", report("19:00:00")) == "OK"
    expect send("norte", "SENT pickup {Clock.now() + 1h}") == "ERR future_time"
    expect send("norte", "SENT pickup soon") == "ERR bad_time"
    expect send("norte", "SENT pickup") == "ERR bad_arguments"
    expect send("norte", "{report()} now") == "ERR bad_arguments"
    expect send("norte", report().replace("pickup", "pick/up")) == "ERR bad_name"
    expect send("norte", report().replace("pickup", "delivery")) == "ERR no_such_experiment"
    expect send("ana", report()) == "ERR unknown_command"

    restart()
    expect reasons() == ["sample_incomplete"]
    expect result_lines("shop") == [
      "norte A=0 B=0 converted=0 sent=2026-11-02T20:00:00Z",
      "sur A=0 B=0 converted=0 sent=none",
    ]
  })
}

test "a report can be streamed among events, and one from before the mark still counts" {
  with_pickup(() => {
    send_all("norte", [exposure("s-1", "A"), report("19:00:00.000000001"), report(), order("s-1")])
    send_all("sur", ["SENT pickup 2026-11-02T13:00:00.250-06:00", exposure("s-2", "B")])
    expect marks() == [at("19:00:00.000000001"), at("19:00:00.25")]
    expect shares() == ["norte A=1 B=0", "sur A=0 B=1"]
    expect result_lines("converted") == ["1"]
  })
}

test "a report from before 2020 is refused, and doesn't hold back the next" {
  with_pickup(() => {
    unset = "SENT pickup 1970-01-01T00:00:00Z"
    expect send("norte", unset) == "ERR old_time"
    expect send("centro", unset) == "ERR not_in_plan"
    expect marks() == ["none", "none"]
    expect send("norte", report()) == "OK"
  })
}

test "a plan that names no shops takes no reports" {
  with_pickup(() => {
    expect plan("delivery", "") == "OK"
    for time in [at("19:00:00"), "{Clock.now() + 1h}"] {
      expect send("norte", "SENT delivery {time}") == "ERR not_in_plan"
    }
  })
}

test "shops that report at once don't overwrite each other's marks, or their own" {
  with_pickup(() => {
    sign_in("spare")
    reports: [(Str, Str)] = [("norte", "20:00:00"), ("spare", "19:00:00"), ("sur", "18:30:00")]
    replies =
      simulate(only: [], () => tasks.map(reports, ((shop, time)) => send(shop, report(time))))
    expect replies == ["OK", "OK", "OK"]
    expect marks() == [at("20:00:00"), at("18:30:00")]
  })
}

test "whatever fails, a confirmed mark is kept, and none is ahead of the order before it" {
  with_pickup(() => {
    send_all("norte", [exposure("s-1", "A"), report("17:00:00")])
    replies = simulate(() => send("norte", "{order("s-1")}\n{report()}"))

    restart()
    if replies.ends_with("\nOK") or marks()[0] != at("17:00:00") {
      expect marks()[0] == at("19:00:00") and result_lines("converted") == ["1"]
    }
  })
}

test "a report doesn't overtake an order that wasn't saved" {
  with_pickup(() => {
    set_disk_fault(:full)
    expect send("norte", order("s-1")) == "ERR try_again"
    expect send("norte", report()) == "ERR try_again"

    set_disk_fault(:ok)
    expect send("norte", report()) == "ERR reconnect"
    expect marks() == ["none", "none"]
    expect send("norte", order("s-1")) == "OK"
    expect send("norte", report()) == "ERR reconnect"

    reconnect("norte")
    for shop in ["norte", "sur"] { expect send(shop, report()) == "OK" }
    expect marks() == [at("19:00:00"), at("19:00:00")]
  })
}

test "whatever was told to try again, only a report that would have been taken gets reconnect" {
  with_pickup(() => {
    for name in ["delivery", "ended"] { expect plan(name, "shops=norte") == "OK" }
    expect plan("south", "shops=sur") == "OK"
    expect send("ana", "CLOSE ended force") == "OK"
    send_all("norte", [report()])
    set_disk_fault(:full)
    unsaved = each(order("s-1"), report("20:00:00")).replace("pickup", "delivery")
    expect send("norte", unsaved) == "ERR try_again"

    set_disk_fault(:ok)
    requests = [
      report("18:00:00"),
      exposure("s-1", "A"),
      report("20:00:00"),
      report().replace("pickup", "ended"),
      report().replace("pickup", "south"),
      "SENT pickup {Clock.now() + 1h}",
      "SENT pickup {Moment.epoch()}",
    ]
    expect send("norte", requests.join("\n"))
      == "ERR reconnect\nOK\nERR reconnect\nERR closed\nERR not_in_plan\nERR future_time\nERR old_time"
    expect marks() == [at("19:00:00"), "none"]
  })
}

test "a report that's sent while an order's save is failing doesn't overtake it" {
  with_pickup(() => {
    set_disk_fault(:slow(2s))
    for request in [order("s-1"), report()] {
      expect write_bytes("norte", "{request}\n", 200ms).bytes().is_empty()
    }

    set_disk_fault(:error)
    expect write_bytes("norte", "", 5s).bytes() == "ERR try_again\nERR try_again\n"
    set_disk_fault(:ok)
    scenarios.wait(5s)
    expect send("norte", report()) == "ERR reconnect"
    expect marks() == ["none", "none"]
  })
}

// ## Waiting for the shops

fn is_only_waiting_for(names: Str, time: Str) -> Bool {
  result_lines("reason") == ["shops_behind: waiting for {names} to report through {at(time)}"]
}

test "the verdict waits for the orders that a quiet shop is holding" {
  with_pickup(() => {
    send_all("norte", exposures("A", 100) + exposures("B", 100) + orders("A", 10) + orders("B", 30))
    send_all("norte", [report()])
    expect send("ana", "CLOSE pickup") == "ERR withheld"
    expect send("ana", "RESULT pickup") == """
      OK 10
      verdict withheld
      reason shops_behind: waiting for sur to report through 2026-11-02T19:00:00Z
      plan split=50/50 sample=200 window=1h0m0s grace=0s shops=norte,sur
      shoppers A=100 B=100
      converted 40
      excluded_saw_both 0
      ordered_without_exposure 0
      exposed_after_sample 0
      shop norte A=100 B=100 converted=40 sent=2026-11-02T19:00:00Z
      shop sur A=0 B=0 converted=0 sent=none
      """

    send_all("sur", orders("A", 50, first: 10) + [report("18:59:59.999999999")])
    expect is_only_waiting_for("sur", "19:00:00")

    send_all("sur", ["SENT pickup 2026-11-02T13:00:00-06:00"])
    expect result_lines("verdict") == ["winner A"]
    expect result_lines("difference") == ["B-A=-30.00 points, 95% range -42.16 to -16.29"]
    expect result_lines("shop")[1] == "sur A=0 B=0 converted=0 sent=2026-11-02T19:00:00Z"
    expect send("ana", "CLOSE pickup") == "OK"
  })
}

test "the shops are behind again when a later shopper joins the sample" {
  with_pickup(() => {
    send_all("norte", usual_events())
    send_all("sur", [exposure("later", "A", usual_time + 10m)])
    both_report()
    expect has_usual_verdict() and result_lines("exposed_after_sample") == ["1"]

    send_all("sur", [exposure("A-99", "B")])
    expect is_only_waiting_for("norte, sur", "19:10:00")
    expect shares() == ["norte A=99 B=100", "sur A=1 B=0"]

    both_report("19:10:00")
    expect has_usual_verdict()
  })
}

test "the latest window ends to the nanosecond, among shoppers who tie for the last place" {
  with_pickup(() => {
    send_all("norte", usual_events())
    send_all("sur", [
      "EXPOSURE pickup tie-1 A {at("18:00:00.000000999")}",
      "EXPOSURE pickup tie-2 B {at("18:00:00.000000001")}",
      "EXPOSURE pickup later B {at("18:00:00.000001")}",
    ])
    both_report("19:00:00.000000998")
    expect is_only_waiting_for("norte, sur", "19:00:00.000000999")

    both_report("19:00:00.000000999")
    expect result_lines("verdict") == ["winner B"]
  })
}

test "the oldest times and the longest windows are waited for like any others" {
  (window, reason) = each(
    ("1.5s", "shops_behind: waiting for sur to report through 2020-01-01T00:00:01.500000001Z"),
    ("4000000d", "windows_open: orders may still arrive for 1 of the sample's shoppers"),
  )
  with_pickup(() => {
    expect send("ana", "PLAN old split=1/1 sample=1 window={window} grace=0s shops=sur") == "OK"
    send_all("sur", ["EXPOSURE old s-1 A 2020-01-01T00:00:00.000000001Z"])
    expect result_lines("reason", "old")[0] == reason
  })
}

test "closing by force keeps the reason and the marks for good" {
  with_pickup(() => {
    send_all("norte", usual_events())
    send_all("norte", [report()])
    expect send("ana", "CLOSE pickup force") == "OK"
    for shop in shops { expect send(shop, report("20:00:00")) == "ERR closed" }
    expect is_only_waiting_for("sur", "19:00:00")

    final = send("ana", "RESULT pickup")
    expect final.lines().last_items(3) is [norte, sur, closed]
      and norte == "shop norte A=100 B=100 converted=100 sent=2026-11-02T19:00:00Z"
      and sur == "shop sur A=0 B=0 converted=0 sent=none"
      and closed.starts_with("closed 20")

    restart()
    expect send("ana", "RESULT pickup") == final
  })
}

test "a report that races with closing counts exactly if it was confirmed" {
  with_pickup(() => {
    send_all("norte", usual_events())
    send_all("norte", [report()])
    (reply, _) = simulate(
      only: [],
      () => tasks.all(() => send("sur", report()), () => send("ana", "CLOSE pickup force")),
    )
    expect (reply[..], has_usual_verdict()) is ("OK", true) | ("ERR closed", false)
  })
}

// ## Each shop's conversions

// norte exposes the first `a` and `b` of each design's 100 shoppers, and sur the rest.
fn divide_exposures(a: Size = 60, b: Size = 60) {
  send_all("norte", exposures("A", a) + exposures("B", b))
  send_all("sur", exposures("A", 100 - a, first: a) + exposures("B", 100 - b, first: b))
}

fn send_usual_orders() { send_all("norte", orders("A", 40) + orders("B", 60)) }

// Returns each shop's line, up to its mark.
fn shop_counts(name: Str = "pickup") -> List<Text> {
  result_lines("shop", name).map(line => Text(line.cut_text(" sent=").0))
}

fn in_delivery(requests: [Text]) -> List<Text> {
  requests.map(request => request.replace("pickup", "delivery"))
}

const usual_result = """
  OK 11
  verdict winner B
  difference B-A=20.00 points, 95% range 6.14 to 32.81
  conversion A=40.00% (40/100) B=60.00% (60/100)
  plan split=50/50 sample=200 window=1h0m0s grace=0s shops=norte,sur
  shoppers A=100 B=100
  converted 100
  excluded_saw_both 0
  ordered_without_exposure 0
  exposed_after_sample 0
  shop norte A=60 B=60 converted=100 sent=2026-11-02T19:00:00Z
  shop sur A=40 B=40 converted=0 sent=2026-11-02T19:00:00Z
  """

test "a shop with no orders stands out, and withholds nothing" {
  with_pickup(() => {
    divide_exposures()
    send_usual_orders()
    both_report()
    expect send("ana", "RESULT pickup") == usual_result
  })
}

test "a conversion goes to the shopper's shop once, whoever sent the orders" {
  with_pickup(() => {
    divide_exposures()
    placed = orders("A", 40, first: 40) + orders("B", 60, first: 40)
    send_all("sur", placed + placed + [order("A-40", usual_time + 30m)])
    both_report()
    expect send("ana", "RESULT pickup")
      == usual_result
        .replace("converted=100", "converted=40")
        .replace("converted=0", "converted=60")
  })
}

test "a shop's conversions are only those in the sample and in their windows" {
  with_pickup(() => {
    divide_exposures()
    send_usual_orders()
    send_all("sur", [
      order("A-60", usual_time - 1s),
      order("A-61", usual_time + 1h + 1s),
      order("x1"),
    ])
    send_all("sur", [exposure("z1", "A", usual_time + 10m), order("z1", usual_time + 20m)])
    both_report()
    expect send("ana", "RESULT pickup").lines().last_items(2) == usual_result.lines().last_items(2)

    send_all("sur", [order("A-62", usual_time + 1h)])
    expect result_lines("verdict") == ["winner B"] and result_lines("converted") == ["101"]
    expect shop_counts() == ["norte A=60 B=60 converted=100", "sur A=40 B=40 converted=1"]
  })
}

test "a conversion moves with its shopper, whenever the earlier exposure arrives" {
  arrives_first = each(false, true)
  with_pickup(() => {
    earlier = [exposure("A-0", "A", usual_time - 1s)]
    if arrives_first { send_all("sur", earlier) }
    divide_exposures()
    send_usual_orders()
    if not arrives_first { send_all("sur", earlier) }
    both_report()
    expect has_usual_verdict()
    expect shop_counts() == ["norte A=59 B=60 converted=99", "sur A=41 B=40 converted=1"]
  })
}

test "the conversions come before the hint, and outlast closing and a crash" {
  with_pickup(() => {
    divide_exposures(60, 20)
    send_usual_orders()
    both_report()
    lines: List<Text> = [
      "norte A=60 B=20 converted=60 sent=2026-11-02T19:00:00Z unbalanced",
      "sur A=40 B=80 converted=40 sent=2026-11-02T19:00:00Z unbalanced",
    ]
    expect has_usual_verdict() and result_lines("shop") == lines
    expect send("ana", "CLOSE pickup") == "OK"
    expect result_lines("shop") == lines
    restart()
    expect result_lines("shop") == lines
  })
}

test "an inconclusive result has them too, even for a shop with no shoppers" {
  with_pickup(() => {
    expect plan("delivery", "shops=centro,norte,sur") == "OK"
    placed = orders("A", 50) + orders("B", 50, first: 50)
    send_all("norte", in_delivery(exposures("A", 60) + exposures("B", 60) + placed))
    send_all("sur", in_delivery(exposures("A", 40, first: 60) + exposures("B", 40, first: 60)))
    for shop in shops { send_all(shop, in_delivery([report()])) }
    expect result_lines("verdict", "delivery") == ["inconclusive"]
    expect result_lines("difference", "delivery") == ["B-A=0.00 points, 95% range -13.60 to 13.60"]
    expect shop_counts("delivery") == [
      "centro A=0 B=0 converted=0",
      "norte A=60 B=60 converted=60",
      "sur A=40 B=40 converted=40",
    ]
  })
}

test "a plan that names no shops has no conversions by shop" {
  with_pickup(() => {
    expect plan("delivery", "") == "OK"
    placed = orders("A", 40) + orders("B", 60)
    send_all("norte", in_delivery(exposures("A", 60) + exposures("B", 60) + placed))
    send_all("sur", in_delivery(exposures("A", 40, first: 60) + exposures("B", 40, first: 60)))
    expect send("ana", "RESULT delivery")
      == "OK 9\n{usual_result.lines()[1..10].join("\n").replace(" shops=norte,sur", "")}"
  })
}

test "a withheld reply doesn't give a design's conversions away through its shop" {
  with_pickup(() => {
    divide_exposures(100, 0)
    send_usual_orders()
    expect reasons() == ["shops_behind"]
    expect shop_counts() == ["norte A=100 B=0", "sur A=0 B=100"]

    both_report()
    expect shop_counts() == ["norte A=100 B=0 converted=40", "sur A=0 B=100 converted=60"]
  })
}

test "nor does one that was closed by force" {
  with_pickup(() => {
    divide_exposures(100, 0)
    send_usual_orders()
    expect send("ana", "CLOSE pickup force") == "OK"
    expect shop_counts() == ["norte A=100 B=0", "sur A=0 B=100"]
  })
}

test "a withheld reply has the shops' conversions whenever its total implies them" {
  with_pickup(() => {
    send_all("norte", exposures("A", 2) + [order("A-0")])
    expect shop_counts() == ["norte A=2 B=0 converted=1", "sur A=0 B=0 converted=0"]

    send_all("sur", exposures("B", 1))
    expect shop_counts() == ["norte A=2 B=0", "sur A=0 B=1"]

    send_all("sur", [order("A-1"), order("B-0")])
    expect shop_counts() == ["norte A=2 B=0 converted=2", "sur A=0 B=1 converted=1"]
  })
}

test "a withheld reply shows that no shop has any orders" {
  with_pickup(() => {
    divide_exposures()
    both_report()
    expect reasons() == ["too_few_outcomes"]
    expect shop_counts() == ["norte A=60 B=60 converted=0", "sur A=40 B=40 converted=0"]
  })
}

// ## Shops whose own groups don't fit the split

test "a design that did worse in both shops doesn't win by their different splits" {
  with_pickup(() => {
    divide_exposures(80, 20)
    send_all("norte", orders("A", 16) + orders("B", 2))
    send_all("sur", orders("A", 16, first: 80) + orders("B", 56, first: 20))
    both_report()
    expect send("ana", "RESULT pickup") == """
      OK 10
      verdict withheld
      reason shops_unbalanced: the groups at norte, sur don't fit the planned 50/50 split
      plan split=50/50 sample=200 window=1h0m0s grace=0s shops=norte,sur
      shoppers A=100 B=100
      converted 90
      excluded_saw_both 0
      ordered_without_exposure 0
      exposed_after_sample 0
      shop norte A=80 B=20 sent=2026-11-02T19:00:00Z unbalanced
      shop sur A=20 B=80 sent=2026-11-02T19:00:00Z unbalanced
      """
    expect send("ana", "CLOSE pickup") == "ERR withheld"
  })
}

test "a shop withholds the verdict while its chi-square is above 20, and not at 20" {
  with_pickup(() => {
    divide_exposures(60, 20)
    send_usual_orders()
    both_report()
    expect has_usual_verdict()
    expect result_lines("shop").all(line => line.ends_with(" unbalanced"))

    send_all("norte", [exposure("A-60", "A")])
    expect result_lines("reason")
      == ["shops_unbalanced: the groups at norte don't fit the planned 50/50 split"]

    send_all("norte", [exposure("B-20", "B")])
    expect has_usual_verdict()
  })
}

test "a shop that serves just one design isn't checked" {
  with_pickup(() => {
    divide_exposures(100, 0)
    send_usual_orders()
    both_report()
    expect has_usual_verdict()
  })
}

test "a shop is only checked once the split expects 5 of its shoppers in each design" {
  with_pickup(() => {
    expect send("ana", "PLAN delivery split=1/9 sample=500 window=1h grace=0s shops=norte,sur")
      == "OK"
    placed = orders("A", 20) + orders("B", 180)
    send_all("norte", in_delivery(exposures("A", 20) + exposures("B", 29) + placed))
    send_all("sur", in_delivery(exposures("A", 30, first: 20) + exposures("B", 421, first: 29)))
    for shop in ["norte", "sur"] { send_all(shop, in_delivery([report()])) }
    expect result_lines("verdict", "delivery") == ["inconclusive"]

    send_all("norte", in_delivery([exposure("B-29", "B")]))
    expect result_lines("reason", "delivery")
      == ["shops_unbalanced: the groups at norte don't fit the planned 1/9 split"]
  })
}
