# Checkout Experiment Scorekeeper

A TCP server that compares two checkout designs, A and B. The shops' servers stream anonymous exposures and orders to it. Analysts read back the difference in conversion with its 95% range, or the reasons that it can't be trusted yet.

## Running it
Build it with `stet release`, and start it with a random token for each client, as `name:token` pairs separated by commas:

    export SHOP_TOKEN=$(openssl rand -hex 16) ANALYST_TOKEN=$(openssl rand -hex 16)
    SHOP_TOKENS=norte:$SHOP_TOKEN ANALYST_TOKENS=ana:$ANALYST_TOKEN \
      out/main --listen 127.0.0.1:7400 --data data &

There's no TLS, so keep it on a private network. Once it's listening, try an experiment in the same bash:

    exec 3<> /dev/tcp/127.0.0.1/7400 4<> /dev/tcp/127.0.0.1/7400
    echo "AUTH $ANALYST_TOKEN" >&3
    echo "PLAN pickup split=50/50 sample=200 window=24h grace=0s" >&3
    head -n 2 <&3

    echo "AUTH $SHOP_TOKEN" >&4
    for i in {1..100}; do
      echo "EXPOSURE pickup a$i A 2026-11-02T12:00:00-06:00"
      echo "EXPOSURE pickup b$i B 2026-11-02T12:00:00-06:00"
    done >&4
    for shopper in a{1..40} b{1..60}; do echo "ORDER pickup $shopper 2026-11-02T12:30:00-06:00"; done >&4
    head -n 301 <&4 | uniq -c

    echo "RESULT pickup" >&3
    head -n 10 <&3

The last command prints:

    OK 9
    verdict winner B
    difference B-A=20.00 points, 95% range 6.14 to 32.81
    conversion A=40.00% (40/100) B=60.00% (60/100)
    plan split=50/50 sample=200 window=24h0m0s grace=0s
    shoppers A=100 B=100
    converted 100
    excluded_saw_both 0
    ordered_without_exposure 0
    exposed_after_sample 0

## The protocol
A request is one line. Its reply is `OK`, or `ERR` and a word from [src/rejection.stet](src/rejection.stet). RESULT replies with `OK n` and then n lines.

| Who | Request | Meaning |
|-|-|-|
| anyone | `AUTH token` | This has to come first. The reply is `OK shop` or `OK analyst`. |
| analyst | `PLAN name split=50/50 sample=20000 window=24h grace=10m` | Starts an experiment, whose plan can never change. It may end with `shops=norte,sur` (see [Waiting for every shop](#waiting-for-every-shop)). |
| analyst | `RESULT name` | Reads the verdict and the tallies. |
| analyst | `CLOSE name` | Fixes the verdict for good, and refuses further events and reports. If the verdict would be withheld, the reply is `ERR withheld`, and nothing changes. |
| analyst | `CLOSE name force` | Closes it regardless, which is how to abandon an experiment. A verdict that's withheld then stays so for good, with the reasons that applied at that moment. |
| shop | `EXPOSURE name shopper A time` | The shopper saw design `A`, or `B`. |
| shop | `ORDER name shopper time` | The shopper placed an order. |
| shop | `SENT name time` | This shop has sent all of its events for the experiment that are dated at or before the time. |

A name or a shopper's ID is 1 to 64 ASCII letters, digits, `-`, `_` or `.`. A time is RFC 3339, with its offset.

An event or a report that's dated before `2020-01-01T00:00:00Z` gets `ERR old_time`, since it must come from a clock that was never set. One that's more than 5 minutes ahead of the server's clock gets `ERR future_time`. **A wrong date between those can't be noticed.** An exposure that's dated too early moves its shopper's window for good, and can change the winner.

A shop needn't wait for one reply before it sends the next event, but it has to keep reading them. They come in order, and `OK` means that the event is on disk. Every request is safe to repeat, so after `ERR try_again` or a lost connection, send whatever wasn't confirmed again.

## How it scores
- **The window** starts at a shopper's earliest exposure. They convert if they have an order in it, and both ends count.
- **The sample** is the first `sample` shoppers by time of exposure, leaving out those who saw both designs. Later ones are only tallied, so waiting longer doesn't give chance another try.
- **The grace period** is how long to wait after a window for events that are still on their way. Make it longer than your servers' worst delay. An exposure that arrives late also gets a grace period from its arrival, except while that arrival is more than 5 minutes ahead of the server's clock, as it is once a fast clock has been put right. So **setting the clock back can cut a late exposure's grace period short.** Its window, and the grace period after that, are still waited for. With `grace=0s`, a shopper whose window has ended is never waited for.
- **After an outage,** shops need time to catch up. So an open experiment waits one whole grace period from the server's start, and from the last time that any event got `ERR try_again`. Every restart costs this wait, unless the plan has `grace=0s`. A shop that's slower still can change a verdict, so name the shops in the plan, or else check that they've all caught up before you close.
- **The verdict** is `winner A` or `winner B` if the whole range is on that side of zero, and otherwise `inconclusive`. The range is Newcombe's interval for a difference of proportions.

Until it can be trusted, the verdict is `withheld`, and the reply gives only the total of conversions, and not each design's. It has a `reason` line for each of these that applies, in this order:

| Reason | Meaning |
|-|-|
| `unbalanced` | The groups don't fit the planned split (chi-square, p < 0.001). Look for a fault in assignment or logging. |
| `shops_unbalanced` | A named shop's own groups are far from the planned split (chi-square above 20), so a difference between shops could pass for one between designs. The line names those shops. A shop is only checked once the split expects at least 5 of its shoppers in each design, and **a shop that serves just one design isn't checked.** |
| `too_many_excluded` | More than a tenth of all exposed shoppers saw both designs. The exposed are the sample, the excluded, and those exposed after the sample. Or the sample is full, and more than a tenth of those who were exposed while it was filling saw both. They're the sample, and the excluded whose earliest exposure is no later than its last, to the microsecond. The line gives the first limit that fails. A shopper who was excluded before the second limit existed counts only toward the first. Look for a fault in assignment. |
| `sample_incomplete` | There are fewer shoppers than planned. |
| `windows_open` | Some of the sample are still in their window or grace period, or were when it was closed. |
| `shops_behind` | The sample is complete, but some of the plan's shops haven't reported through the end of its latest window. The line names them, and that time. |
| `catching_up` | The sample is complete, but the wait after an outage isn't over, or wasn't when it was closed. While it's open, the line says when the wait ends. |
| `too_few_outcomes` | The sample is complete, but at the overall rate a group expects fewer than 5 shoppers who order, or 5 who don't. Check that orders are being sent. |

Two mistakes can name the wrong winner with no reason given:
- **Lost orders.** Orders that are refused, never sent or sent under the wrong ID make their shoppers look as if they didn't convert. If that hits one design more, the other can win. So check the shops' `ERR` replies, `ordered_without_exposure` and each shop's `converted=`.
- **A rollout before closing.** Showing one design to the other's shoppers excludes them, even long after their window, and the limits only notice when that's more than a tenth. So close the experiment first.

## Waiting for every shop
The server can't tell a quiet shop from one that's behind, unless the shop says so. To have the verdict wait for that, end the plan with 1 to 50 different names from SHOP_TOKENS, in any order:

    PLAN pickup split=50/50 sample=200 window=1h grace=0s shops=norte,sur

Any other list gets `ERR bad_shops`. Tokens with the same name are one shop, and a plan can still be repeated after one of its shops has lost its token. Events from a shop that it doesn't name get `ERR not_in_plan`.

Each named shop then reports from time to time, even if it has no events:

    SENT pickup 2026-11-02T13:00:00-06:00

- **A report is handled like an event.** It can be streamed among them, `OK` means that it's on disk, and it gets the same refusals. It gets `ERR not_in_plan` if the plan names no shops. `closed` comes before `not_in_plan`, and that before `old_time` or `future_time`.
- **A shop's mark** is the latest time that it has reported, so an earlier report changes nothing. An event from before the mark still counts. If a shop has several servers or connections, it should only report a time once all of them have had their events confirmed up to it.
- **A report can't overtake an event that wasn't saved.** Once anything on a connection has had `ERR try_again`, its reports get `ERR reconnect`, or `ERR try_again` while saves still fail. Its events are still taken. Connect again, resend whatever wasn't confirmed, and then report.
- **A shop is behind** if it has no mark, or its mark is before the end of the latest window in the sample. That's judged afresh at each reading, since a later shopper may join the sample.

If only norte has reported, RESULT says:

    OK 10
    verdict withheld
    reason shops_behind: waiting for sur to report through 2026-11-02T19:00:00Z
    plan split=50/50 sample=200 window=1h0m0s grace=0s shops=norte,sur
    shoppers A=100 B=100
    converted 40
    excluded_saw_both 0
    ordered_without_exposure 0
    exposed_after_sample 0
    shop norte A=100 B=100 converted=40 sent=2026-11-02T19:00:00Z
    shop sur A=0 B=0 converted=0 sent=none

Each `shop` line has that shop's own shoppers in the sample, how many of them converted, and its mark in UTC. A shopper belongs to the shop that sent their earliest exposure, and on a tie to the first in byte order. The line ends with `unbalanced` if its two counts fail the balance check. That hint only says where to look. It takes more to withhold the verdict for `shops_unbalanced`.

`converted=` counts both designs together, and goes by the shopper's shop, whichever shop sent the order. It changes no verdict, so look at it yourself. Here sur's orders may have gone missing:

    shop norte A=60 B=60 converted=100 sent=2026-11-02T19:00:00Z
    shop sur A=40 B=40 converted=0 sent=2026-11-02T19:00:00Z

The field is left out of every shop's line in two cases:
- **The verdict is withheld,** since a shop that serves mostly one design would give that design's conversions away. It's still there if the `converted` line implies it: when nobody in the sample converted, everybody did, or they all belong to one shop.
- **The experiment was closed by a release that didn't have the field,** since a closed experiment's reply never changes.

## What's proved and what's tested
The proofs cover every input, but they share three limits:
- They're about the verdict and the numbers that the server works out. That RESULT prints those correctly, including the winner's letter, is only tested.
- They don't rule out a crash or a request that never finishes.
- They trust Stet's store to keep the data, and to say when a change is on disk.

**Proved about events**
- A well-formed event is taken exactly when its experiment is open, the plan names its shop or names none, it isn't from before 2020 or from the future, and the quotas allow it. It's then added to its own shopper's record, and nothing else changes. One that's refused changes nothing.
- An event or a report only gets `OK` once it's recorded and saved. That every valid line of a stream is recorded, and gets `OK` if the save succeeds, is only tested.
- Seeing the other design excludes a shopper. Otherwise they convert exactly when they have an order between their earliest exposure and the end of their window. That goes by the times that the shops wrote, to the nanosecond.
- The order in which a shopper's events are taken, and repeats of them, make no difference to the shopper's design, shop, window or conversion, or to an excluded shopper's earliest exposure. They can affect when the grace period ends.

**Proved about shops**
- A well-formed report is taken exactly when its experiment is open, the plan names its shop, it isn't from before 2020 or from the future, and nothing on its connection has had `ERR try_again`. The shop's mark is then the later of that time and its old mark, and nothing else changes. One that's refused changes nothing.
- No verdict is given until every shop that the plan names has a mark at or after the end of every window in the sample, to the nanosecond. Which shops and what time the reason's line names are only tested.
- A shopper belongs to the shop that sent their earliest exposure, and on a tie to the first in the plan's sorted list. Each shop's counts are exact, and they add up to the groups' sizes. The `unbalanced` hint on its line is only tested.
- Each shop's conversions are exactly those of its own shoppers in the sample. They add up to the sample's conversions, and are never more than the shop's shoppers.

**Proved about results**
- A result is made from all of its experiment's shoppers and no others, by its own plan. An open experiment is scored as of a moment during the request, from data that's read no earlier. That this waits for events that are still being saved is only tested.
- A shopper who saw one design is in the sample unless the planned number were exposed in an earlier microsecond. Each group's size and conversions are exact, and so is every other tally.
- A verdict is given exactly when the sample is full, all of it has had its window and grace period, no named shop is behind, the groups pass the balance check, no named shop fails its own check, both limits on exclusions hold, no wait after an outage is running and there are enough outcomes. Otherwise the reasons are just those that apply. The shops' check, the limits on exclusions and the wait don't apply to an experiment that was closed before they existed. Which shops and which limit a reason's line names are only tested.
- In an open experiment, a shopper is waited for exactly until a grace period has run from both their window's end and their exposure's arrival. The arrival is left out just when it's more than 5 minutes ahead of the time that's scored at, or there's no grace period. That a busy server never mistakes a real arrival for such a one is only tested.
- An open experiment has no verdict until a whole grace period after the latest outage that the server has noted, and it notes one whenever a batch of events can't be saved. That it notes its own start, and the times that it gives them, are only tested.
- For any plan, the groups pass the balance check exactly when Pearson's chi-square is at most 10.828. So among 10,000 shoppers or more, a group that's 2 points off its planned share fails. A shop fails its own check exactly when it has shoppers in both designs, the split expects at least 5 in each, and its chi-square is above 20.
- A winner converted a larger share of its group than the other design, and the whole range is on its side. The rates and their difference are right to the nearest hundredth of a point.
- A plain CLOSE that closes an experiment leaves it with a verdict. An experiment is only closed by force if the request said `force`. That a plain CLOSE gets `OK` whenever there's a verdict, and that `OK` means it's closed, are only tested.
- Closing, by force or not, keeps the result that the experiment had at that moment. It stays the same as the clock moves, outages happen and other experiments change.
- A withheld reply is the same, byte for byte, whichever of the exposed shoppers placed the orders, so long as the same number of the sample converted. That's about one reply, and the total can still tell something (see NOTES.md).

**Proved of every request, and checked again on each write**
- A plan never changes, an excluded shopper stays excluded, a recorded event is never forgotten, a mark never goes back, and a closed experiment never changes.

**Proved about access**
- Only a shop can send events and reports, and only in the name that it signed in with. Only an analyst can plan, read or close an experiment. Matching a token to its role and name is only tested.

**Only tested**
- The ends of the range are compared with Newcombe's published table, and with a slow search for groups of any size. That 10.828 means p < 0.001 is compared with the textbook p-value.
- Parsing requests, printing replies, and running each request on the right experiment by the right clock. Every reply of the whole server is compared with a plain model, over two experiments with three shops, their reports, closings, restarts, a full disk, a server clock that's briefly fast, and events that are late, misdated, repeated or refused. The model takes the range from the real code.
- Sign-in, the limits on a connection, clients acting at once, and that confirmed events, reports, plans and closings survive crashes, are tested on the whole server. So are disk faults, reading and closing while events stream in, and a RESULT or a CLOSE that runs out of memory.
- Upgrading the plans and shoppers that an earlier release saved, and that an experiment that it closed keeps its reply, with or without shops.

slow/largest.sh runs the largest experiment, with 3 million shoppers. At that size, one machine took about 60,000 events a second, kept them in about 300 MB of memory, answered RESULT in 0.4 s and restarted in 3 s.

slow/largest_with_shops.sh runs it with 50 shops, whose names have the longest size. With all 50 streaming at once, a 4-core machine took about 24,000 events a second, kept them in about 165 MB of memory (240 MB while scoring), answered RESULT in 0.2 s and restarted in 2.4 s. Streams that run at once are slower whether or not the plan names shops: over one connection, that plan took about 85,000 events a second.
