// Tests plans that name their shops on the whole server: who may send, and the wait for reports.
import tasks
import server/scenarios { power_loss, set_disk_fault, start, write_bytes }
import ./harness {
  exposure, exposures, has_usual_verdict, order, orders, reasons, reconnect, restart, result_lines,
  send, send_all, shop_tokens, shops, sign_in, usual_events, usual_time, with_plan,
}

with scenarios

const settings = "split=50/50 sample=200 window=1h grace=0s"

pub fn at(time: Str) -> Text { "2026-11-02T{time}Z" }

// Runs `scenario` once pickup is planned for norte and sur.
pub fn with_pickup(scenario: fn()) { with_plan("window=1h grace=0s shops=sur,norte", scenario) }

// Afterward, only these shops have tokens, and only ana is signed in.
fn restart_with_shops(names: [Text]) {
  power_loss()
  start([shop_tokens(names)])
  reconnect("ana")
}

pub fn plan(name: Str, ending: Str) -> Text { send("ana", "PLAN {name} {settings} {ending}") }

pub fn report(time: Str = "19:00:00") -> Text { "SENT pickup {at(time)}" }

pub fn both_report(time: Str = "19:00:00") {
  for shop in ["norte", "sur"] { send_all(shop, [report(time)]) }
}

// Returns each shop's name and counts.
pub fn shares() -> List<Text> {
  result_lines("shop").map(line => line.words().list()[..3].join(" "))
}

fn marks() -> List<Text> {
  result_lines("shop")
    .map(line => Text(line.words().filter_map(word => word.strip_prefix("sent="))[0]))
}

// ## Plans

test "a plan's shops are fixed, in any order, and have to have tokens" {
  with_pickup(() => {
    expect plan("pickup", "shops=norte,sur") == "OK"
    for ending in ["shops=norte", ""] { expect plan("pickup", ending) == "ERR plan_is_fixed" }
    for list in ["", "norte,", "norte,norte", "oeste", "ana"] {
      for name in ["pickup", "delivery"] { expect plan(name, "shops={list}") == "ERR bad_shops" }
    }

    expect result_lines("plan") == ["split=50/50 sample=200 window=1h0m0s grace=0s shops=norte,sur"]
    expect send("ana", "RESULT delivery") == "ERR no_such_experiment"
  })
}

test "a plan can be repeated after one of its shops has lost its token" {
  with_pickup(() => {
    before = send("ana", "RESULT pickup")
    restart_with_shops(["centro", "norte"])
    expect plan("pickup", "shops=norte,sur") == "OK"
    expect send("ana", "RESULT pickup") == before
    expect plan("delivery", "shops=norte,sur") == "ERR bad_shops"
  })
}

test "a plan has room for 50 of the longest names" {
  names = List.filled_by(51, i => i.zero_pad(64))
  with_pickup(() => {
    restart_with_shops(names)
    expect plan("p".repeat(64), "shops={names.join(",")}") == "ERR bad_shops"
    expect plan("p".repeat(64), "shops={names[..50].join(",")}") == "OK"
    expect result_lines("plan", "p".repeat(64))[0].ends_with(" shops={names[..50].join(",")}")
  })
}

test "only a plan that names shops may be longer than other lines, and it has a limit too" {
  (request, limit) = each(
    ("PLAN delivery {settings} shops=norte", 4_274),
    ("PLAN delivery {settings}", 1_024),
    ("CLOSE pickup force", 1_024),
  )
  with_pickup(() => {
    expect send("ana", request.pad_end(limit)) == "OK"
    reply = write_bytes("ana", "{request.pad_end(limit + 1)}\n", 1s)
    expect reply.bytes() == "ERR too_long\n" and reply.is_closed()
  })
}

// ## Events

test "a shop that the plan doesn't name is refused, and changes nothing" {
  with_pickup(() => {
    before = send("ana", "RESULT pickup")
    for request in [exposure("s-1", "A"), order("s-1"), report()] {
      expect send("centro", request) == "ERR not_in_plan"
    }

    expect send("ana", "RESULT pickup") == before
  })
}

test "closed comes before not_in_plan, and that before future_time or old_time" {
  with_pickup(() => {
    (time, refusal) = each((Clock.now() + 1h, "ERR future_time"), (Moment.epoch(), "ERR old_time"))
    request = "{each("EXPOSURE pickup s-1 A", "ORDER pickup s-1", "SENT pickup")} {time}"
    expect send("norte", request) == refusal
    expect send("centro", request) == "ERR not_in_plan"
    expect send("ana", "CLOSE pickup force") == "OK"
    for shop in shops { expect send(shop, request) == "ERR closed" }
  })
}

test "a plan that names no shops takes events from any, even one that no plan could name" {
  with_pickup(() => {
    restart_with_shops(["norte/2"])
    sign_in("norte/2")
    expect plan("delivery", "shops=norte/2") == "ERR bad_shops"
    expect plan("delivery", "") == "OK"
    expect send("norte/2", order("s-1").replace("pickup", "delivery")) == "OK"
  })
}

// ## Reports

test "a mark is the latest time that any of the shop's tokens reported, and is kept" {
  with_pickup(() => {
    sign_in("spare")
    expect send("norte", report("20:00:00")) == "OK"
    expect send("spare", report("19:00:00")) == "OK"
    expect send("norte", "SENT pickup {Clock.now() + 1h}") == "ERR future_time"
    expect send("norte", "SENT pickup soon") == "ERR bad_time"
    expect send("norte", "SENT pickup") == "ERR bad_arguments"
    expect send("norte", "{report()} now") == "ERR bad_arguments"
    expect send("norte", report().replace("pickup", "pick/up")) == "ERR bad_name"
    expect send("norte", report().replace("pickup", "delivery")) == "ERR no_such_experiment"
    expect send("ana", report()) == "ERR unknown_command"

    restart()
    expect reasons() == ["sample_incomplete"]
    expect result_lines("shop") == [
      "norte A=0 B=0 converted=0 sent=2026-11-02T20:00:00Z",
      "sur A=0 B=0 converted=0 sent=none",
    ]
  })
}

test "a report can be streamed among events, and one from before the mark still counts" {
  with_pickup(() => {
    send_all("norte", [exposure("s-1", "A"), report("19:00:00.000000001"), report(), order("s-1")])
    send_all("sur", ["SENT pickup 2026-11-02T13:00:00.250-06:00", exposure("s-2", "B")])
    expect marks() == [at("19:00:00.000000001"), at("19:00:00.25")]
    expect shares() == ["norte A=1 B=0", "sur A=0 B=1"]
    expect result_lines("converted") == ["1"]
  })
}

test "a report from before 2020 is refused, and doesn't hold back the next" {
  with_pickup(() => {
    unset = "SENT pickup 1970-01-01T00:00:00Z"
    expect send("norte", unset) == "ERR old_time"
    expect send("centro", unset) == "ERR not_in_plan"
    expect marks() == ["none", "none"]
    expect send("norte", report()) == "OK"
  })
}

test "a plan that names no shops takes no reports" {
  with_pickup(() => {
    expect plan("delivery", "") == "OK"
    for time in [at("19:00:00"), "{Clock.now() + 1h}"] {
      expect send("norte", "SENT delivery {time}") == "ERR not_in_plan"
    }
  })
}

test "shops that report at once don't overwrite each other's marks, or their own" {
  with_pickup(() => {
    sign_in("spare")
    reports: [(Str, Str)] = [("norte", "20:00:00"), ("spare", "19:00:00"), ("sur", "18:30:00")]
    replies =
      simulate(only: [], () => tasks.map(reports, ((shop, time)) => send(shop, report(time))))
    expect replies == ["OK", "OK", "OK"]
    expect marks() == [at("20:00:00"), at("18:30:00")]
  })
}

test "whatever fails, a confirmed mark is kept, and none is ahead of the order before it" {
  with_pickup(() => {
    send_all("norte", [exposure("s-1", "A"), report("17:00:00")])
    replies = simulate(() => send("norte", "{order("s-1")}\n{report()}"))

    restart()
    if replies.ends_with("\nOK") or marks()[0] != at("17:00:00") {
      expect marks()[0] == at("19:00:00") and result_lines("converted") == ["1"]
    }
  })
}

test "a report doesn't overtake an order that wasn't saved" {
  with_pickup(() => {
    set_disk_fault(:full)
    expect send("norte", order("s-1")) == "ERR try_again"
    expect send("norte", report()) == "ERR try_again"

    set_disk_fault(:ok)
    expect send("norte", report()) == "ERR reconnect"
    expect marks() == ["none", "none"]
    expect send("norte", order("s-1")) == "OK"
    expect send("norte", report()) == "ERR reconnect"

    reconnect("norte")
    for shop in ["norte", "sur"] { expect send(shop, report()) == "OK" }
    expect marks() == [at("19:00:00"), at("19:00:00")]
  })
}

test "whatever was told to try again, only a report that would have been taken gets reconnect" {
  with_pickup(() => {
    for name in ["delivery", "ended"] { expect plan(name, "shops=norte") == "OK" }
    expect plan("south", "shops=sur") == "OK"
    expect send("ana", "CLOSE ended force") == "OK"
    send_all("norte", [report()])
    set_disk_fault(:full)
    unsaved = each(order("s-1"), report("20:00:00")).replace("pickup", "delivery")
    expect send("norte", unsaved) == "ERR try_again"

    set_disk_fault(:ok)
    requests = [
      report("18:00:00"),
      exposure("s-1", "A"),
      report("20:00:00"),
      report().replace("pickup", "ended"),
      report().replace("pickup", "south"),
      "SENT pickup {Clock.now() + 1h}",
      "SENT pickup {Moment.epoch()}",
    ]
    expect send("norte", requests.join("\n"))
      == "ERR reconnect\nOK\nERR reconnect\nERR closed\nERR not_in_plan\nERR future_time\nERR old_time"
    expect marks() == [at("19:00:00"), "none"]
  })
}

test "a report that's sent while an order's save is failing doesn't overtake it" {
  with_pickup(() => {
    set_disk_fault(:slow(2s))
    for request in [order("s-1"), report()] {
      expect write_bytes("norte", "{request}\n", 200ms).bytes().is_empty()
    }

    set_disk_fault(:error)
    expect write_bytes("norte", "", 5s).bytes() == "ERR try_again\nERR try_again\n"
    set_disk_fault(:ok)
    scenarios.wait(5s)
    expect send("norte", report()) == "ERR reconnect"
    expect marks() == ["none", "none"]
  })
}

// ## Waiting for the shops

fn is_only_waiting_for(names: Str, time: Str) -> Bool {
  result_lines("reason") == ["shops_behind: waiting for {names} to report through {at(time)}"]
}

test "the verdict waits for the orders that a quiet shop is holding" {
  with_pickup(() => {
    send_all("norte", exposures("A", 100) + exposures("B", 100) + orders("A", 10) + orders("B", 30))
    send_all("norte", [report()])
    expect send("ana", "CLOSE pickup") == "ERR withheld"
    expect send("ana", "RESULT pickup") == """
      OK 10
      verdict withheld
      reason shops_behind: waiting for sur to report through 2026-11-02T19:00:00Z
      plan split=50/50 sample=200 window=1h0m0s grace=0s shops=norte,sur
      shoppers A=100 B=100
      converted 40
      excluded_saw_both 0
      ordered_without_exposure 0
      exposed_after_sample 0
      shop norte A=100 B=100 converted=40 sent=2026-11-02T19:00:00Z
      shop sur A=0 B=0 converted=0 sent=none
      """

    send_all("sur", orders("A", 50, first: 10) + [report("18:59:59.999999999")])
    expect is_only_waiting_for("sur", "19:00:00")

    send_all("sur", ["SENT pickup 2026-11-02T13:00:00-06:00"])
    expect result_lines("verdict") == ["winner A"]
    expect result_lines("difference") == ["B-A=-30.00 points, 95% range -42.16 to -16.29"]
    expect result_lines("shop")[1] == "sur A=0 B=0 converted=0 sent=2026-11-02T19:00:00Z"
    expect send("ana", "CLOSE pickup") == "OK"
  })
}

test "the shops are behind again when a later shopper joins the sample" {
  with_pickup(() => {
    send_all("norte", usual_events())
    send_all("sur", [exposure("later", "A", usual_time + 10m)])
    both_report()
    expect has_usual_verdict() and result_lines("exposed_after_sample") == ["1"]

    send_all("sur", [exposure("A-99", "B")])
    expect is_only_waiting_for("norte, sur", "19:10:00")
    expect shares() == ["norte A=99 B=100", "sur A=1 B=0"]

    both_report("19:10:00")
    expect has_usual_verdict()
  })
}

test "the latest window ends to the nanosecond, among shoppers who tie for the last place" {
  with_pickup(() => {
    send_all("norte", usual_events())
    send_all("sur", [
      "EXPOSURE pickup tie-1 A {at("18:00:00.000000999")}",
      "EXPOSURE pickup tie-2 B {at("18:00:00.000000001")}",
      "EXPOSURE pickup later B {at("18:00:00.000001")}",
    ])
    both_report("19:00:00.000000998")
    expect is_only_waiting_for("norte, sur", "19:00:00.000000999")

    both_report("19:00:00.000000999")
    expect result_lines("verdict") == ["winner B"]
  })
}

test "the oldest times and the longest windows are waited for like any others" {
  (window, reason) = each(
    ("1.5s", "shops_behind: waiting for sur to report through 2020-01-01T00:00:01.500000001Z"),
    ("4000000d", "windows_open: orders may still arrive for 1 of the sample's shoppers"),
  )
  with_pickup(() => {
    expect send("ana", "PLAN old split=1/1 sample=1 window={window} grace=0s shops=sur") == "OK"
    send_all("sur", ["EXPOSURE old s-1 A 2020-01-01T00:00:00.000000001Z"])
    expect result_lines("reason", "old")[0] == reason
  })
}

test "closing by force keeps the reason and the marks for good" {
  with_pickup(() => {
    send_all("norte", usual_events())
    send_all("norte", [report()])
    expect send("ana", "CLOSE pickup force") == "OK"
    for shop in shops { expect send(shop, report("20:00:00")) == "ERR closed" }
    expect is_only_waiting_for("sur", "19:00:00")

    final = send("ana", "RESULT pickup")
    expect final.lines().last_items(3) is [norte, sur, closed]
      and norte == "shop norte A=100 B=100 converted=100 sent=2026-11-02T19:00:00Z"
      and sur == "shop sur A=0 B=0 converted=0 sent=none"
      and closed.starts_with("closed 20")

    restart()
    expect send("ana", "RESULT pickup") == final
  })
}

test "a report that races with closing counts exactly if it was confirmed" {
  with_pickup(() => {
    send_all("norte", usual_events())
    send_all("norte", [report()])
    (reply, _) = simulate(
      only: [],
      () => tasks.all(() => send("sur", report()), () => send("ana", "CLOSE pickup force")),
    )
    expect (reply[..], has_usual_verdict()) is ("OK", true) | ("ERR closed", false)
  })
}
