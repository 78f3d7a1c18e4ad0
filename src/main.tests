// These tests run the real main on a simulated network, disk and clock.
import tasks
import time
import server/scenarios {
  checkpoint, move_clock, power_loss, send_sigterm, set_disk_fault, start, wait, write_bytes,
}
import ./tests/harness {
  exposure, group_events, has_usual_verdict, order, reasons, reconnect_everyone, restart,
  result_lines, send, send_all, shops, sign_in, sign_in_everyone, sign_in_on, token, usual_events,
  usual_time, with_experiment, with_plan, with_server,
}

with scenarios

const plan_line = "PLAN pickup split=50/50 sample=200 window=1h grace=10m"

// Sends the events of a group that's exposed just now.
fn send_group(design: Str, shoppers: Size, buyers: Size) {
  send_all("norte", group_events(design, shoppers, buyers, Clock.now()))
}

// Waits until the shoppers who were just exposed have settled, and then signs in again, since idle
// connections are closed meanwhile.
fn wait_until_settled() {
  wait(71m, jumps: 5)
  reconnect_everyone()
}

fn reach_usual_verdict() {
  send_all("norte", usual_events())
  expect scenarios.becomes_true(10s, () => has_usual_verdict())
}

// ## Plans

test "a plan can be repeated but not changed, even after a power failure" {
  with_server(() => {
    sign_in_on("before", "ana")
    expect send("before", plan_line) == "OK"

    power_loss()
    start([])
    sign_in_on("after", "ana")
    expect send("after", plan_line.replace("200", "100")) == "ERR plan_is_fixed"
    expect send("after", plan_line) == "OK"
  })
}

test "when two analysts plan the same experiment at once, only one plan is taken" {
  with_server(() => {
    for sample in ["300", "400"] { sign_in_on(sample, "ana") }
    replies = simulate(only: [], () => {
      tasks.map(["300", "400"], sample => send(sample, plan_line.replace("200", sample)))
    })

    expect replies.sorted() == ["ERR plan_is_fixed", "OK"]
  })
}

test "a plan or a closing that can't be saved is told to try again, and doesn't take effect" {
  with_plan("window=1h grace=2s", () => {
    reach_usual_verdict()
    set_disk_fault(:full)
    expect send("ana", plan_line.replace("pickup", "delivery")) == "ERR try_again"
    expect send("ana", "CLOSE pickup") == "ERR try_again"
    expect send("ana", "CLOSE pickup force") == "ERR try_again"

    set_disk_fault(:ok)
    expect send("ana", "RESULT delivery") == "ERR no_such_experiment"
    expect send("norte", order("s-1", Clock.now())) == "OK"
  })
}

// ## Events

test "each event gets its own reply, in order, and a bad one doesn't stop the stream" {
  with_experiment(() => {
    now = Clock.now()
    events = [
      exposure("s-1", "A", now),
      exposure("s-2", "C", now),
      order("s-1", now + 1h),
      "ORDER delivery s-1 {now}",
      order("s-1", now),
    ]
    expect send("norte", events.join("\n"))
      == "OK\nERR bad_design\nERR future_time\nERR no_such_experiment\nOK"
  })
}

test "a stream that's longer than one batch is all counted" {
  with_experiment(() => {
    send_group("A", 1_200, 900)
    expect result_lines("shoppers") == ["A=1200 B=0"]
    expect result_lines("converted") == ["900"]
  })
}

test "an order past a shopper's quota is refused, and the rest of its batch is kept" {
  with_experiment(() => {
    now = Clock.now()
    for hundred in 0..10 {
      placed = List.filled_by(100, i => order("s-1", now - (1 + 100 * hundred + i) * 1s))
      expect send("norte", placed.join("\n")) == List.filled(100, "OK").join("\n")
    }

    events = [
      exposure("s-1", "A", now),
      order("s-1", now),
      order("s-1", now - 1s),
      order("s-2", now),
    ]
    expect send("norte", events.join("\n")) == "OK\nERR too_many_orders\nOK\nOK"
    expect result_lines("shoppers") == ["A=1 B=0"]
    expect result_lines("converted") == ["0"]
    expect result_lines("ordered_without_exposure") == ["1"]
  })
}

test "an order that's a nanosecond outside the window doesn't count" {
  (ordered_at, converted) = each(
    ("12:00:00.000000499Z", "0"),
    ("12:00:00.000000500Z", "1"),
    ("13:00:00.000000500Z", "1"),
    ("13:00:00.000000501Z", "0"),
  )
  with_experiment(() => {
    expect send("norte", "EXPOSURE pickup s-1 A 2026-11-02T12:00:00.000000500Z") == "OK"
    expect send("norte", "ORDER pickup s-1 2026-11-02T{ordered_at}") == "OK"
    expect result_lines("converted") == [converted]
  })
}

test "the oldest times and the longest windows are scored like any others" {
  with_server(() => {
    sign_in_everyone()
    expect send("ana", "PLAN pickup split=1/1 sample=1 window=100000d grace=100000d") == "OK"
    events = [
      "EXPOSURE pickup old A 2020-01-01T00:00:00Z",
      "EXPOSURE pickup old B 9999-12-31T23:59:59Z",
      "ORDER pickup old 2026-01-01T00:00:00Z",
    ]
    expect send("norte", events.join("\n")) == "OK\nERR future_time\nOK"
    expect result_lines("converted") == ["1"]
    expect result_lines("reason")
      == ["windows_open: orders may still arrive for 1 of the sample's shoppers"]
  })
}

test "exposures from a clock that was never set are refused, and don't reverse the winner" {
  with_plan("window=1h grace=0s", () => {
    send_all("norte", usual_events())
    before = send("ana", "RESULT pickup")
    events = List.filled_by(40, i => "EXPOSURE pickup B-{i} B 0001-01-01T00:00:00Z")
    replies = send("norte", events.join("\n"))
    expect has_usual_verdict() and send("ana", "RESULT pickup") == before
    expect replies.lines() == List.filled(40, "ERR old_time")
  })
}

test "an event is too old if it's from before 2020 in UTC" {
  (event, reply) = each(
    ("EXPOSURE pickup s-1 A 1970-01-01T00:00:00Z", "ERR old_time"),
    ("ORDER pickup s-1 2019-12-31T23:59:59.999999999Z", "ERR old_time"),
    ("ORDER pickup s-1 2020-01-01T00:30:00+01:00", "ERR old_time"),
    ("ORDER pickup s-1 2019-12-31T18:00:00-06:00", "OK"),
  )
  with_experiment(() => { expect send("norte", event) == reply })
}

test "an event is confirmed even if half a line, or one that's too long, comes after it" {
  with_experiment(() => {
    event = order("s-1", Clock.now())
    expect write_bytes("norte", "{event}\r\n{event[..9]}", 1s).bytes() == "OK\n"
    expect send("norte", "{event[9..]}\n{"x".repeat(1_025)}") == "OK\nERR too_long"
  })
}

test "each event that can't be saved is told to try again, and isn't counted" {
  with_experiment(() => {
    events = "{exposure("s-1", "A", Clock.now())}\n{exposure("s-2", "B", Clock.now())}"
    set_disk_fault(:full)
    expect send("norte", events) == "ERR try_again\nERR try_again"
    expect result_lines("shoppers") == ["A=0 B=0"]

    set_disk_fault(:ok)
    expect send("norte", events) == "OK\nOK"
    expect result_lines("shoppers") == ["A=1 B=1"]
  })
}

test "shops that send events for the same shoppers at once don't overwrite each other" {
  with_experiment(() => {
    now = Clock.now()
    streams: [(Str, List<Text>)] = [
      ("norte", [exposure("s-1", "A", now), exposure("s-2", "A", now), order("s-2", now)]),
      ("sur", [exposure("s-1", "B", now), order("s-2", now + 1s)]),
    ]
    _ = simulate(
      only: [],
      () => tasks.map(streams, ((shop, events)) => send(shop, events.join("\n"))),
    )

    expect result_lines("shoppers") == ["A=1 B=0"]
    expect result_lines("converted") == ["1"]
    expect result_lines("excluded_saw_both") == ["1"]
  })
}

// This runs many times, each with a different fault inside `simulate`: a crash, a power loss, a
// full disk or a failed sync.
test "whatever fails, a confirmed event is kept, and sending it again counts it once" {
  with_experiment(() => {
    now = Clock.now()
    events = "{exposure("s-1", "A", now)}\n{order("s-1", now)}"
    replies = simulate(() => send("norte", events))

    sign_in_on("reader", "ana")
    if replies.starts_with("OK") {
      expect result_lines("shoppers", connection: "reader") == ["A=1 B=0"]
    }

    if replies == "OK\nOK" {
      expect result_lines("converted", connection: "reader") == ["1"]
    }

    sign_in_on("retry", "norte")
    expect send("retry", events) == "OK\nOK"
    power_loss()
    start([])
    sign_in_on("last", "ana")
    expect result_lines("shoppers", connection: "last") == ["A=1 B=0"]
    expect result_lines("converted", connection: "last") == ["1"]
  })
}

// ## Results

test "a winner is named once the last window has closed, and later shoppers don't change it" {
  with_experiment(() => {
    send_group("A", 100, 40)
    send_group("B", 100, 60)
    now = Clock.now()
    others = [
      exposure("both", "A", now),
      exposure("both", "B", now),
      order("both", now),
      order("stray", now),
    ]
    expect send("norte", others.join("\n")) == "OK\nOK\nOK\nOK"
    expect send("ana", "RESULT pickup") == """
      OK 8
      verdict withheld
      reason windows_open: orders may still arrive for 200 of the sample's shoppers
      plan split=50/50 sample=200 window=1h0m0s grace=10m0s
      shoppers A=100 B=100
      converted 100
      excluded_saw_both 1
      ordered_without_exposure 1
      exposed_after_sample 0
      """

    wait_until_settled()
    send_group("A", 150, 150)
    expect send("ana", "RESULT pickup") == """
      OK 9
      verdict winner B
      difference B-A=20.00 points, 95% range 6.14 to 32.81
      conversion A=40.00% (40/100) B=60.00% (60/100)
      plan split=50/50 sample=200 window=1h0m0s grace=10m0s
      shoppers A=100 B=100
      converted 100
      excluded_saw_both 1
      ordered_without_exposure 1
      exposed_after_sample 50
      """
  })
}

test "the verdict follows the orders" {
  (orders_a, orders_b, expected) = each((60, 40, "winner A"), (48, 52, "inconclusive"))
  with_experiment(() => {
    send_group("A", 100, orders_a)
    send_group("B", 100, orders_b)
    wait_until_settled()
    expect result_lines("verdict") == [expected]
  })
}

test "an analyst is told each reason that the result can't be trusted" {
  with_experiment(() => {
    send_group("A", 130, 0)
    send_group("B", 69, 0)
    unbalanced = "unbalanced: groups of 130 and 69 don't fit the planned 50/50 split (p < 0.001)"
    expect result_lines("reason") == [
      unbalanced,
      "sample_incomplete: it has 199 of the 200 planned shoppers",
      "windows_open: orders may still arrive for 199 of the sample's shoppers",
    ]

    send_group("B", 70, 0)
    wait_until_settled()
    expect result_lines("reason") == [
      unbalanced.replace("69", "70"),
      "too_few_outcomes: at this conversion rate, a group expects fewer than 5 shoppers who order,"
        + " or who don't",
    ]
  })
}

fn show_both_designs(first: Int, count: Size) {
  for design in ["A", "B"] {
    send_all("norte", List.filled_by(count, i => exposure("both-{first + i}", design)))
  }
}

test "the verdict is withheld while more than a tenth of the exposed saw both designs" {
  with_plan("window=1h grace=0s", () => {
    send_all("norte", usual_events())
    show_both_designs(0, 22)
    expect has_usual_verdict()

    show_both_designs(22, 1)
    expect result_lines("reason")
      == ["too_many_excluded: 23 of the 223 exposed shoppers saw both designs"]
    expect send("ana", "CLOSE pickup") == "ERR withheld"

    send_all("norte", List.filled_by(6, i => exposure("later-{i}", "A", usual_time + 1s)))
    expect send("norte", order("never-exposed")) == "OK"
    expect result_lines("reason")
      == ["too_many_excluded: 23 of the 229 exposed shoppers saw both designs"]

    expect send("norte", exposure("later-6", "A", usual_time + 1s)) == "OK"
    expect result_lines("reason") == [excluded_while_filling(23, 223)]
    expect result_lines("exposed_after_sample") == ["7"]
  })
}

test "later traffic doesn't clear the exclusions from while the sample was filling" {
  with_plan("window=1h grace=0s", () => {
    send_all("norte", usual_events())
    show_both_designs(0, 100)
    send_all("norte", List.filled_by(699, i => exposure("later-{i}", "B", usual_time + 24h)))
    expect result_lines("reason")
      == ["too_many_excluded: 100 of the 999 exposed shoppers saw both designs"]

    expect send("norte", exposure("later-699", "B", usual_time + 24h)) == "OK"
    expect send("ana", "CLOSE pickup") == "ERR withheld"
    expect result_lines("reason") == [excluded_while_filling(100, 300)]
  })
}

fn excluded_while_filling(excluded: Int, exposed: Int) -> Text {
  "too_many_excluded: {excluded} of the {exposed} shoppers exposed while the sample was filling"
    + " saw both designs"
}

fn both_designs(shopper: Str, at: Moment) -> List<Text> {
  [exposure(shopper, "A", at), exposure(shopper, "B", at)]
}

// There's room for no more exclusions while the sample was filling, and "last" was excluded later.
fn events_at_limit() -> List<Text> {
  usual_events()
    + List.filled_by(22, i => both_designs("both-{i}", usual_time)).flat_map(pair => pair)
    + List.filled_by(100, i => exposure("later-{i}", "B", usual_time + 1s))
    + both_designs("last", usual_time + 1s)
}

test "an excluded shopper goes by their earliest exposure, whenever that arrives" {
  is_reversed = each(false, true)
  earlier = exposure("last", each("A", "B"), usual_time - 1h)
  with_plan("window=1h grace=0s", () => {
    if is_reversed {
      send_all("norte", [earlier] + events_at_limit().reversed())
    } else {
      send_all("norte", events_at_limit())
      expect has_usual_verdict() and result_lines("excluded_saw_both") == ["23"]
      send_all("norte", [earlier])
    }

    expect result_lines("reason") == [excluded_while_filling(23, 223)]
    restart()
    expect result_lines("reason") == [excluded_while_filling(23, 223)]
  })
}

test "the sample was filling until the end of its last exposure's microsecond" {
  with_plan("window=1h grace=0s", () => {
    send_all("norte", events_at_limit() + ["EXPOSURE pickup last A 2026-11-02T18:00:00.000001Z"])
    expect has_usual_verdict()
    send_all("norte", ["EXPOSURE pickup last A 2026-11-02T18:00:00.000000999Z"])
    expect result_lines("reason") == [excluded_while_filling(23, 223)]
  })
}

test "a verdict counts an order that arrived in time and is still being saved" {
  with_experiment(() => {
    send_group("A", 100, 40)
    send_group("B", 100, 54)
    last_order = order("A-99", Clock.now())
    move_clock(70m - 2s)
    set_disk_fault(:slow(5s))
    _ = write_bytes("norte", "{last_order}\n", 3s)
    expect result_lines("verdict") == ["inconclusive"]
  })
}

test "a result is told to try again while it's unknown which events were saved" {
  with_experiment(() => {
    set_disk_fault(:error)
    expect send("norte", exposure("s-1", "A", Clock.now())) == "ERR try_again"
    expect send("ana", "RESULT pickup") == "ERR try_again"

    set_disk_fault(:ok)
    wait(5s)
    expect result_lines("shoppers") == ["A=0 B=0"]
  })
}

test "a result counts only its own experiment's shoppers" {
  with_experiment(() => {
    expect send("ana", plan_line.replace("pickup", "pickup-2")) == "OK"
    expect send("norte", "EXPOSURE pickup-2 s-1 B {Clock.now()}") == "OK"
    expect send("norte", exposure("s-1", "A", Clock.now())) == "OK"
    expect result_lines("shoppers") == ["A=1 B=0"]
    expect send("ana", "RESULT pick") == "ERR no_such_experiment"
  })
}

// ## Outages

test "after an outage, the verdict waits for the orders that a shop was holding" {
  with_plan("window=2s grace=3s", () => {
    at = Clock.now()
    send_all("norte", group_events("A", 100, 10, at) + group_events("B", 100, 30, at))
    scenarios.kill()
    wait(6s)
    start([])
    started = Clock.now()
    reconnect_everyone()
    expect reasons() == ["catching_up"]
    expect send("ana", "CLOSE pickup") == "ERR withheld"

    send_all("norte", List.filled_by(50, i => order("A-{10 + i}", at + 1s)))
    wait(started + 3s - Clock.now())
    expect result_lines("verdict") == ["winner A"]
    expect result_lines("difference") == ["B-A=-30.00 points, 95% range -42.16 to -16.29"]
  })
}

test "after any event is told to try again, each experiment waits for its own grace period" {
  with_plan("window=1h grace=3s", () => {
    for name in ["delivery", "instant"] {
      expect send("ana", "PLAN {name} split=50/50 sample=200 window=1h grace=0s") == "OK"
    }

    send_all("norte", usual_events().map(event => event.replace("pickup", "instant")))
    reach_usual_verdict()
    set_disk_fault(:full)
    failed_at = Clock.now()
    expect send("norte", "ORDER delivery s-1 {usual_time}") == "ERR try_again"
    while Clock.now() < failed_at + 2.9s {
      expect reasons() == ["catching_up"]
      expect has_usual_verdict("instant")
    }

    wait(100ms)
    expect has_usual_verdict() and has_usual_verdict("instant")
  })
}

test "the wait is a whole grace period from the last failed save, and says when it ends" {
  with_plan("window=1h grace=3s", () => {
    reach_usual_verdict()
    expect send("norte", order("early")) == "OK"
    move_clock(each(0s, -30s))  // After a step back, the store's clock stays at that last save.
    set_disk_fault(:full)
    expect send("norte", order("stray")) == "ERR try_again"
    wait(2s)
    failed_at = Clock.now()
    expect send("norte", order("stray")) == "ERR try_again"
    set_disk_fault(:ok)

    end = time.parse(result_lines("reason")[0].cut_last(' ').1 else "") else panic("it's a time")
    expect failed_at + 3s <= end < failed_at + 3.01s
    wait(end - 10ms - Clock.now())
    expect send("ana", "CLOSE pickup") == "ERR withheld"
  })
}

test "with no grace period there's no wait, even after the clock is set back" {
  with_plan("window=1h grace=0s", () => {
    send_all("norte", usual_events())
    restart()
    expect send("norte", order("A-0", usual_time + 1s)) == "OK"
    move_clock(-30s)
    expect has_usual_verdict()
  })
}

test "a refused event, or a command that can't be saved, begins no wait" {
  with_plan("window=1h grace=3s", () => {
    reach_usual_verdict()
    expect send("norte", exposure("s-1", "C")) == "ERR bad_design"
    set_disk_fault(:full)
    expect send("ana", "CLOSE pickup") == "ERR try_again"
    expect has_usual_verdict()
  })
}

test "no verdict is given or fixed just behind an order whose save then fails" {
  request = each("RESULT pickup", "CLOSE pickup", "CLOSE pickup force")
  with_plan("window=1h grace=1m", () => {
    send_all("norte", usual_events())
    move_clock(1m)
    expect has_usual_verdict()

    set_disk_fault(:slow(2s))
    expect write_bytes("norte", "{order("A-99")}\n", 200ms).bytes().is_empty()
    expect write_bytes("ana", "{request}\n", 200ms).bytes().is_empty()
    set_disk_fault(:error)
    for connection in ["norte", "ana"] {
      expect write_bytes(connection, "", 5s).bytes() == "ERR try_again\n"
    }

    set_disk_fault(:ok)
    wait(5s)
    expect reasons() == ["catching_up"]
    expect result_lines("closed").is_empty()
  })
}

test "an experiment that's closed by force during the wait stays withheld" {
  with_plan("window=1h grace=3s", () => {
    reach_usual_verdict()
    restart()
    expect send("ana", "CLOSE pickup force") == "OK"
    expect result_lines("reason")
      == ["catching_up: it was closed during the wait for shops to catch up after an outage"]

    final = send("ana", "RESULT pickup")
    wait(1m)
    expect send("ana", "RESULT pickup") == final
    restart()
    expect send("ana", "RESULT pickup") == final
  })
}

// ## The grace period after an exposure's arrival

const year = 365 * 24h

// Sends them while the server's clock is this far ahead, and then puts it right.
fn send_by_fast_clock(events: [Text], ahead: Duration) {
  move_clock(ahead)
  send_all("norte", events)
  move_clock(-ahead)
}

const one_awaited = "windows_open: orders may still arrive for 1 of the sample's shoppers"

test "a clock that was briefly a year fast doesn't hold up the verdict, or cut a later wait short" {
  restarts = each(false, true)
  with_experiment(() => {
    last = exposure("A-99", "A")
    send_all("norte", usual_events().filter(event => event != last))
    send_by_fast_clock([last], year)
    if restarts { restart() }
    wait(11m, jumps: 5)
    reconnect_everyone()
    expect has_usual_verdict()

    send_all("norte", [exposure("A-100", "A")])
    for delay in [0s, 5m, 4m + 58s] {
      move_clock(delay)
      expect result_lines("reason") == [one_awaited]
    }

    wait(2s)
    expect send("ana", "CLOSE pickup") == "OK"
    expect result_lines("verdict") == ["winner B"]
  })
}

// The disk stalls for minutes, and the exposure arrives while the request is still waiting for it.
test "a late exposure gets its whole grace period, however long a request was held up before it" {
  (request, refusal) = each(("RESULT pickup", one_awaited), ("CLOSE pickup", "ERR withheld"))
  with_experiment(() => {
    send_all("norte", usual_events())
    move_clock(11m)
    expect has_usual_verdict()

    sign_in_on("other", "norte")
    set_disk_fault(:slow(2s))
    expect write_bytes("other", "{order("stray")}\n", 200ms).bytes().is_empty()
    expect write_bytes("ana", "{request}\n", 200ms).bytes().is_empty()
    move_clock(6m)
    expect write_bytes("norte", "{exposure("A-100", "A")}\n", 200ms).bytes().is_empty()
    expect write_bytes("ana", "", 10s).bytes().contains(refusal)
  })
}

test "with no grace period, an exposure that arrived by a slightly fast clock isn't waited for" {
  with_plan("window=1h grace=0s", () => {
    send_by_fast_clock(usual_events(), each(2m, 5m, 6m))
    expect has_usual_verdict()
    expect send("ana", "CLOSE pickup") == "OK"
    expect has_usual_verdict()
  })
}

// ## Closing

test "closing fixes the result, so rolling out the winner doesn't exclude the other group" {
  with_experiment(() => {
    send_group("A", 100, 40)
    send_group("B", 100, 60)
    wait_until_settled()
    expect send("ana", "CLOSE pickup") == "OK"
    final = send("ana", "RESULT pickup")
    expect final.contains("\nverdict winner B\n") and final.contains("\nclosed 20")
    expect send("norte", exposure("A-0", "B", Clock.now())) == "ERR closed"

    power_loss()
    start([])
    sign_in_on("after", "ana")
    expect send("after", "CLOSE pickup") == "OK"
    expect send("after", plan_line) == "OK"
    expect send("after", "RESULT pickup") == final
  })
}

test "closing is refused while a late exposure has taken the verdict away" {
  with_plan("window=1h grace=2s", () => {
    reach_usual_verdict()
    expect send("norte", exposure("late", "A")) == "OK"
    expect send("ana", "CLOSE pickup") == "ERR withheld"
    expect reasons() == ["windows_open"]
    expect result_lines("closed").is_empty()

    wait(2s)
    expect send("ana", "CLOSE pickup") == "OK"
    expect result_lines("verdict") == ["winner B"]
    expect result_lines("conversion") == ["A=39.60% (40/101) B=60.00% (60/100)"]

    final = send("ana", "RESULT pickup")
    restart()
    expect send("ana", "RESULT pickup") == final
  })
}

test "closing keeps a verdict that was read in the millisecond in which it appeared" {
  early = each(0..4) * 1ms  // A request takes about a millisecond to arrive.
  with_experiment(() => {
    send_group("A", 100, 40)
    send_group("B", 99, 60)
    filled_at = Moment.from_ms(Clock.now().ms())
    expect send("norte", exposure("last", "B", filled_at)) == "OK"

    move_clock(filled_at + 70m - early - Moment.from_ms(Clock.now().ms()))
    replies = send("ana", "RESULT pickup\nCLOSE pickup").lines()
    is_refused = replies[1] == "verdict withheld"
    expect replies.last() == if is_refused { "ERR withheld" } else { "OK" }
    expect result_lines("closed").is_empty() == is_refused
    if not is_refused { expect "verdict {result_lines("verdict")[0]}" == replies[1] }
  })
}

// The clock may have been fast, so the earlier verdict can't be trusted.
test "closing after the clock was set back waits for the windows that have reopened" {
  with_experiment(() => {
    send_group("A", 100, 40)
    send_group("B", 100, 60)
    move_clock(70m + 5s)
    expect result_lines("verdict") == ["winner B"]

    move_clock(-30s)
    expect send("ana", "CLOSE pickup") == "ERR withheld"
    expect result_lines("verdict") == ["withheld"]

    wait(30s)
    expect send("ana", "CLOSE pickup") == "OK"
    expect result_lines("verdict") == ["winner B"]
  })
}

test "an experiment with no verdict is only closed by force" {
  with_plan("window=1h grace=0s", () => {
    expect send("norte", exposure("s-1", "A")) == "OK"
    expect send("ana", "CLOSE pickup") == "ERR withheld"
    expect send("norte", exposure("s-2", "A")) == "OK"
    expect send("ana", "CLOSE pickup now") == "ERR bad_arguments"
    expect send("ana", "CLOSE pickup force") == "OK"
    expect send("norte", exposure("s-3", "A")) == "ERR closed"
    expect reasons() == ["sample_incomplete"]
    expect result_lines("closed").size == 1

    final = send("ana", "RESULT pickup")
    for request in ["CLOSE pickup", "CLOSE pickup force"] {
      expect send("ana", request) == "OK"
      expect send("ana", "RESULT pickup") == final
    }
  })
}

test "a late exposure that races with closing never leaves it closed with no verdict" {
  with_plan("window=1h grace=2s", () => {
    reach_usual_verdict()
    (exposed, closed) = simulate(
      only: [],
      () => tasks.all(
        () => send("norte", exposure("late", "A")),
        () => send("ana", "CLOSE pickup"),
      ),
    )
    expect (exposed[..], closed[..], has_usual_verdict()) is ("OK", "ERR withheld", false)
      | ("ERR closed", "OK", true)
  })
}

test "an experiment that's closed early never gets a verdict" {
  with_experiment(() => {
    send_group("A", 100, 40)
    send_group("B", 100, 60)
    expect send("ana", "CLOSE pickup force") == "OK"
    wait_until_settled()
    expect result_lines("verdict") == ["withheld"]
    expect result_lines("reason") == [
      "windows_open: it was closed while orders could still arrive for 200 of the sample's shoppers",
    ]
  })
}

test "whatever fails, a confirmed closing is kept, and the result is as it was" {
  with_experiment(() => {
    expect send("norte", exposure("s-1", "A", Clock.now())) == "OK"
    reply = simulate(() => send("ana", "CLOSE pickup force"))

    power_loss()
    start([])
    sign_in_on("after", "ana")
    sign_in_on("late", "norte")
    is_closed = not result_lines("closed", connection: "after").is_empty()
    if reply == "OK" { expect is_closed }
    expect result_lines("shoppers", connection: "after") == ["A=1 B=0"]
    expect send("late", order("s-1", Clock.now())) == if is_closed { "ERR closed" } else { "OK" }
  })
}

test "whatever fails, a plain closing keeps the verdict" {
  with_plan("window=1h grace=2s", () => {
    reach_usual_verdict()
    reply = simulate(() => send("ana", "CLOSE pickup"))

    restart()
    is_closed = not result_lines("closed").is_empty()
    if reply == "OK" { expect is_closed }
    if is_closed { expect has_usual_verdict() }
  })
}

test "an event that races with closing is counted exactly if it was confirmed" {
  with_experiment(() => {
    (reply, _) = simulate(
      only: [],
      () => tasks.all(
        () => send("norte", exposure("s-1", "A", Clock.now())),
        () => send("ana", "CLOSE pickup force"),
      ),
    )
    expect (reply, result_lines("shoppers")[0][..]) is ("OK", "A=1 B=0") | ("ERR closed", "A=0 B=0")
  })
}

// ## Connections

test "a shop can't plan, read or close an experiment, and an analyst can't send events" {
  with_experiment(() => {
    expect send("norte", plan_line) == "ERR unknown_command"
    expect send("norte", "RESULT pickup") == "ERR unknown_command"
    expect send("norte", "CLOSE pickup") == "ERR unknown_command"
    expect send("ana", order("s-1", Clock.now())) == "ERR unknown_command"
  })
}

test "the server won't start if one token has both roles" {
  with_server(() => {
    send_sigterm()
    since = checkpoint()
    start(["SHOP_TOKENS=norte:{token("ana")}"])
    expect since.exit_codes() == [2]
  })
}

test "a client that doesn't sign in is disconnected, and its later lines aren't run" {
  (first_line, refusal) = each(
    (plan_line, "ERR sign_in_first\n"),
    ("AUTH wrong-0123456789abcdef", "ERR bad_token\n"),
    ("AUTH ", "ERR bad_token\n"),
  )
  with_server(() => {
    reply = write_bytes("stranger", "{first_line}\nAUTH {token("ana")}\n{plan_line}\n", 1s)
    expect reply.bytes() == refusal
    expect reply.is_closed()

    sign_in("ana")
    expect send("ana", plan_line.replace("200", "100")) == "OK"
  })
}

test "an analyst's reply doesn't wait for their next request to finish" {
  with_experiment(() => {
    set_disk_fault(:slow(5s))
    reply = write_bytes("ana", "RESULT delivery\nCLOSE pickup force\n", 1s)
    expect reply.bytes() == "ERR no_such_experiment\n"
  })
}

test "a line that's too long closes the connection" {
  with_server(() => {
    sign_in("ana")
    reply = write_bytes("ana", "{"x".repeat(1_025)}\n{plan_line}\n", 1s)
    expect reply.bytes() == "ERR too_long\n"
    expect reply.is_closed()
  })
}

test "a line of 1,024 bytes is read" {
  with_experiment(() => {
    event = order("s-1", Clock.now()).pad_end(1_024)
    expect send("norte", "{event}\n{event}") == "OK\nOK"
  })
}

test "a connection is closed after 10 minutes of silence, and not before" {
  connection = each("norte", "ana")
  with_experiment(() => {
    wait(9m + 50s)
    expect not write_bytes(connection, "", 1s).is_closed()
    wait(20s)
    expect write_bytes(connection, "", 1s).is_closed()
  })
}

test "a shutdown doesn't wait for an idle client" {
  with_server(() => {
    sign_in("ana")
    since = checkpoint()
    send_sigterm()
    expect since.exit_codes() == [0]
    expect checkpoint().at - since.at < 1000
  })
}
