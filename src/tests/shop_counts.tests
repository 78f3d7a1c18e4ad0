// Tests each shop's own counts on the whole server, and the check for a skewed shop.
import server/scenarios
import ./harness {
  exposure, exposures, has_usual_verdict, order, orders, reasons, restart, result_lines, send,
  send_all, shops, usual_time, with_plan,
}
import ./named_shops { at, both_report, plan, report, shares, with_pickup }

with scenarios

// ## Each shop's counts

test "a shop that's a little unbalanced is pointed out, and withholds nothing" {
  with_pickup(() => {
    send_all("norte", exposures("A", 60) + exposures("B", 20) + orders("A", 40))
    send_all("sur", exposures("A", 40, first: 60) + exposures("B", 80, first: 20) + orders("B", 60))
    both_report()
    expect has_usual_verdict()
    expect result_lines("shop") == [
      "norte A=60 B=20 converted=60 sent=2026-11-02T19:00:00Z unbalanced",
      "sur A=40 B=80 converted=40 sent=2026-11-02T19:00:00Z unbalanced",
    ]
  })
}

test "a shopper's shop doesn't depend on whose exposure arrived first" {
  with_pickup(() => {
    for shop in each(["sur", "norte"], ["norte", "sur"]) { send_all(shop, [exposure("s-1", "A")]) }
    expect shares() == ["norte A=1 B=0", "sur A=0 B=0"]

    send_all("sur", ["EXPOSURE pickup s-1 A {at(each("17:59:59", "17:59:59.999999999"))}"])
    expect shares() == ["norte A=0 B=0", "sur A=1 B=0"]
    restart()
    expect shares() == ["norte A=0 B=0", "sur A=1 B=0"]
  })
}

// ## Each shop's conversions

// norte exposes the first `a` and `b` of each design's 100 shoppers, and sur the rest.
fn divide_exposures(a: Size = 60, b: Size = 60) {
  send_all("norte", exposures("A", a) + exposures("B", b))
  send_all("sur", exposures("A", 100 - a, first: a) + exposures("B", 100 - b, first: b))
}

fn send_usual_orders() { send_all("norte", orders("A", 40) + orders("B", 60)) }

// Returns each shop's line, up to its mark.
fn shop_counts(name: Str = "pickup") -> List<Text> {
  result_lines("shop", name).map(line => Text(line.cut_text(" sent=").0))
}

fn in_delivery(requests: [Text]) -> List<Text> {
  requests.map(request => request.replace("pickup", "delivery"))
}

const usual_result = """
  OK 11
  verdict winner B
  difference B-A=20.00 points, 95% range 6.14 to 32.81
  conversion A=40.00% (40/100) B=60.00% (60/100)
  plan split=50/50 sample=200 window=1h0m0s grace=0s shops=norte,sur
  shoppers A=100 B=100
  converted 100
  excluded_saw_both 0
  ordered_without_exposure 0
  exposed_after_sample 0
  shop norte A=60 B=60 converted=100 sent=2026-11-02T19:00:00Z
  shop sur A=40 B=40 converted=0 sent=2026-11-02T19:00:00Z
  """

test "a shop with no orders stands out, and withholds nothing" {
  with_pickup(() => {
    divide_exposures()
    send_usual_orders()
    both_report()
    expect send("ana", "RESULT pickup") == usual_result
  })
}

test "a conversion goes to the shopper's shop once, whoever sent the orders" {
  with_pickup(() => {
    divide_exposures()
    placed = orders("A", 40, first: 40) + orders("B", 60, first: 40)
    send_all("sur", placed + placed + [order("A-40", usual_time + 30m)])
    both_report()
    expect send("ana", "RESULT pickup")
      == usual_result
        .replace("converted=100", "converted=40")
        .replace("converted=0", "converted=60")
  })
}

test "a shop's conversions are only those in the sample and in their windows" {
  with_pickup(() => {
    divide_exposures()
    send_usual_orders()
    send_all("sur", [
      order("A-60", usual_time - 1s),
      order("A-61", usual_time + 1h + 1s),
      order("x1"),
    ])
    send_all("sur", [exposure("z1", "A", usual_time + 10m), order("z1", usual_time + 20m)])
    both_report()
    expect send("ana", "RESULT pickup").lines().last_items(2) == usual_result.lines().last_items(2)

    send_all("sur", [order("A-62", usual_time + 1h)])
    expect result_lines("verdict") == ["winner B"] and result_lines("converted") == ["101"]
    expect shop_counts() == ["norte A=60 B=60 converted=100", "sur A=40 B=40 converted=1"]
  })
}

test "a conversion moves with its shopper, whenever the earlier exposure arrives" {
  arrives_first = each(false, true)
  with_pickup(() => {
    earlier = [exposure("A-0", "A", usual_time - 1s)]
    if arrives_first { send_all("sur", earlier) }
    divide_exposures()
    send_usual_orders()
    if not arrives_first { send_all("sur", earlier) }
    both_report()
    expect has_usual_verdict()
    expect shop_counts() == ["norte A=59 B=60 converted=99", "sur A=41 B=40 converted=1"]
  })
}

test "the conversions come before the hint, and outlast closing and a crash" {
  with_pickup(() => {
    divide_exposures(60, 20)
    send_usual_orders()
    both_report()
    lines: List<Text> = [
      "norte A=60 B=20 converted=60 sent=2026-11-02T19:00:00Z unbalanced",
      "sur A=40 B=80 converted=40 sent=2026-11-02T19:00:00Z unbalanced",
    ]
    expect has_usual_verdict() and result_lines("shop") == lines
    expect send("ana", "CLOSE pickup") == "OK"
    expect result_lines("shop") == lines
    restart()
    expect result_lines("shop") == lines
  })
}

test "an inconclusive result has them too, even for a shop with no shoppers" {
  with_pickup(() => {
    expect plan("delivery", "shops=centro,norte,sur") == "OK"
    placed = orders("A", 50) + orders("B", 50, first: 50)
    send_all("norte", in_delivery(exposures("A", 60) + exposures("B", 60) + placed))
    send_all("sur", in_delivery(exposures("A", 40, first: 60) + exposures("B", 40, first: 60)))
    for shop in shops { send_all(shop, in_delivery([report()])) }
    expect result_lines("verdict", "delivery") == ["inconclusive"]
    expect result_lines("difference", "delivery") == ["B-A=0.00 points, 95% range -13.60 to 13.60"]
    expect shop_counts("delivery") == [
      "centro A=0 B=0 converted=0",
      "norte A=60 B=60 converted=60",
      "sur A=40 B=40 converted=40",
    ]
  })
}

test "a plan that names no shops has no conversions by shop" {
  with_pickup(() => {
    expect plan("delivery", "") == "OK"
    placed = orders("A", 40) + orders("B", 60)
    send_all("norte", in_delivery(exposures("A", 60) + exposures("B", 60) + placed))
    send_all("sur", in_delivery(exposures("A", 40, first: 60) + exposures("B", 40, first: 60)))
    expect send("ana", "RESULT delivery")
      == "OK 9\n{usual_result.lines()[1..10].join("\n").replace(" shops=norte,sur", "")}"
  })
}

test "a withheld reply doesn't give a design's conversions away through its shop" {
  with_pickup(() => {
    divide_exposures(100, 0)
    send_usual_orders()
    expect reasons() == ["shops_behind"]
    expect shop_counts() == ["norte A=100 B=0", "sur A=0 B=100"]

    both_report()
    expect shop_counts() == ["norte A=100 B=0 converted=40", "sur A=0 B=100 converted=60"]
  })
}

test "nor does one that was closed by force" {
  with_pickup(() => {
    divide_exposures(100, 0)
    send_usual_orders()
    expect send("ana", "CLOSE pickup force") == "OK"
    expect shop_counts() == ["norte A=100 B=0", "sur A=0 B=100"]
  })
}

test "a withheld reply has the shops' conversions whenever its total implies them" {
  with_pickup(() => {
    send_all("norte", exposures("A", 2) + [order("A-0")])
    expect shop_counts() == ["norte A=2 B=0 converted=1", "sur A=0 B=0 converted=0"]

    send_all("sur", exposures("B", 1))
    expect shop_counts() == ["norte A=2 B=0", "sur A=0 B=1"]

    send_all("sur", [order("A-1"), order("B-0")])
    expect shop_counts() == ["norte A=2 B=0 converted=2", "sur A=0 B=1 converted=1"]
  })
}

test "a withheld reply shows that no shop has any orders" {
  with_pickup(() => {
    divide_exposures()
    both_report()
    expect reasons() == ["too_few_outcomes"]
    expect shop_counts() == ["norte A=60 B=60 converted=0", "sur A=40 B=40 converted=0"]
  })
}

// ## Shops whose own groups don't fit the split

test "a design that did worse in both shops doesn't win by their different splits" {
  with_pickup(() => {
    divide_exposures(80, 20)
    send_all("norte", orders("A", 16) + orders("B", 2))
    send_all("sur", orders("A", 16, first: 80) + orders("B", 56, first: 20))
    both_report()
    expect send("ana", "RESULT pickup") == """
      OK 10
      verdict withheld
      reason shops_unbalanced: the groups at norte, sur don't fit the planned 50/50 split
      plan split=50/50 sample=200 window=1h0m0s grace=0s shops=norte,sur
      shoppers A=100 B=100
      converted 90
      excluded_saw_both 0
      ordered_without_exposure 0
      exposed_after_sample 0
      shop norte A=80 B=20 sent=2026-11-02T19:00:00Z unbalanced
      shop sur A=20 B=80 sent=2026-11-02T19:00:00Z unbalanced
      """
    expect send("ana", "CLOSE pickup") == "ERR withheld"
  })
}

test "a shop withholds the verdict while its chi-square is above 20, and not at 20" {
  with_pickup(() => {
    divide_exposures(60, 20)
    send_usual_orders()
    both_report()
    expect has_usual_verdict()
    expect result_lines("shop").all(line => line.ends_with(" unbalanced"))

    send_all("norte", [exposure("A-60", "A")])
    expect result_lines("reason")
      == ["shops_unbalanced: the groups at norte don't fit the planned 50/50 split"]

    send_all("norte", [exposure("B-20", "B")])
    expect has_usual_verdict()
  })
}

test "a shop that serves just one design isn't checked" {
  with_pickup(() => {
    divide_exposures(100, 0)
    send_usual_orders()
    both_report()
    expect has_usual_verdict()
  })
}

test "a shop is only checked once the split expects 5 of its shoppers in each design" {
  with_pickup(() => {
    expect send("ana", "PLAN delivery split=1/9 sample=500 window=1h grace=0s shops=norte,sur")
      == "OK"
    placed = orders("A", 20) + orders("B", 180)
    send_all("norte", in_delivery(exposures("A", 20) + exposures("B", 29) + placed))
    send_all("sur", in_delivery(exposures("A", 30, first: 20) + exposures("B", 421, first: 29)))
    for shop in ["norte", "sur"] { send_all(shop, in_delivery([report()])) }
    expect result_lines("verdict", "delivery") == ["inconclusive"]

    send_all("norte", in_delivery([exposure("B-29", "B")]))
    expect result_lines("reason", "delivery")
      == ["shops_unbalanced: the groups at norte don't fit the planned 1/9 split"]
  })
}

test "the reasons name just the shops that are skewed, and just those that are behind" {
  with_plan("window=1h grace=0s shops=centro,norte,sur", () => {
    send_all("centro", exposures("A", 25) + exposures("B", 1) + [report()])
    send_all("sur", exposures("A", 1, first: 25) + exposures("B", 25, first: 1) + [report()])
    send_all("norte", exposures("A", 74, first: 26) + exposures("B", 74, first: 26))
    send_usual_orders()
    expect result_lines("reason") == [
      "shops_unbalanced: the groups at centro, sur don't fit the planned 50/50 split",
      "shops_behind: waiting for norte to report through 2026-11-02T19:00:00Z",
    ]
  })
}

test "six reasons that apply at once are given in order" {
  with_plan("window=1h grace=3s shops=norte,sur", () => {
    saw_both = exposures("A", 30, first: 200)
    send_all("norte", exposures("A", 150) + exposures("B", 50) + saw_both)
    send_all("norte", saw_both.map(event => event.replace(" A ", " B ")))
    scenarios.wait(3.1s)
    restart()
    expect reasons() == [
      "unbalanced",
      "shops_unbalanced",
      "too_many_excluded",
      "shops_behind",
      "catching_up",
      "too_few_outcomes",
    ]
    expect result_lines("reason")[1..4] == [
      "shops_unbalanced: the groups at norte don't fit the planned 50/50 split",
      "too_many_excluded: 30 of the 230 exposed shoppers saw both designs",
      "shops_behind: waiting for norte, sur to report through 2026-11-02T19:00:00Z",
    ]
  })
}
