# Checkout Experiment Scorekeeper

This TCP server tells you which of two checkout designs, A or B, leads more shoppers to order. An analyst plans an experiment, and the shops' servers stream anonymous events that say which design each shopper saw and when they ordered. The analyst then reads the difference with its 95% range, or the reasons that it can't be trusted yet.

## Running it
Build it with `stet release`, and start it with a random token for each client, as `name:token` pairs separated by commas:

    export SHOP_TOKEN=$(openssl rand -hex 16) ANALYST_TOKEN=$(openssl rand -hex 16)
    SHOP_TOKENS=norte:$SHOP_TOKEN ANALYST_TOKENS=ana:$ANALYST_TOKEN \
      out/main --listen 127.0.0.1:7400 --data data &

There's no TLS, so keep it on a private network. Once it's listening, try an experiment in the same bash:

    exec 3<> /dev/tcp/127.0.0.1/7400 4<> /dev/tcp/127.0.0.1/7400
    echo "AUTH $ANALYST_TOKEN" >&3
    echo "PLAN pickup split=50/50 sample=200 window=24h grace=0s" >&3
    head -n 2 <&3

    echo "AUTH $SHOP_TOKEN" >&4
    for i in {1..100}; do
      echo "EXPOSURE pickup a$i A 2026-11-02T12:00:00-06:00"
      echo "EXPOSURE pickup b$i B 2026-11-02T12:00:00-06:00"
    done >&4
    for shopper in a{1..40} b{1..60}; do echo "ORDER pickup $shopper 2026-11-02T12:30:00-06:00"; done >&4
    head -n 301 <&4 | uniq -c

    echo "RESULT pickup" >&3
    head -n 10 <&3

The last command prints:

    OK 9
    verdict winner B
    difference B-A=20.00 points, 95% range 6.14 to 32.81
    conversion A=40.00% (40/100) B=60.00% (60/100)
    plan split=50/50 sample=200 window=24h0m0s grace=0s
    shoppers A=100 B=100
    converted 100
    excluded_saw_both 0
    ordered_without_exposure 0
    exposed_after_sample 0

## The protocol
A request is one line. Its reply is `OK`, or `ERR` and a word from [src/rejection.stet](src/rejection.stet). RESULT replies with `OK n` and then n lines.

| Who | Request | Meaning |
|-|-|-|
| anyone | `AUTH token` | This has to come first. The reply is `OK shop` or `OK analyst`. |
| analyst | `PLAN name split=50/50 sample=20000 window=24h grace=10m` | This starts an experiment, whose plan can never change. |
| analyst | `RESULT name` | This reads the verdict and the tallies. |
| analyst | `CLOSE name` | This fixes the verdict for good, and refuses further events and reports. If there's no verdict yet, it gets `ERR withheld`. |
| analyst | `CLOSE name force` | This closes it regardless. A withheld verdict then stays so, with the same reasons. |
| shop | `EXPOSURE name shopper A time` | This event says that the shopper saw design `A`, or `B`. |
| shop | `ORDER name shopper time` | This event says that the shopper placed an order. |
| shop | `SENT name time` | This report says that the shop has sent all of its events that are dated at or before the time. |

A name or a shopper's ID is 1 to 64 ASCII letters, digits, `-`, `_` or `.`. A time is RFC 3339, with its offset. It can't be before 2020, or more than 5 minutes ahead of the server's clock.

A shop can stream events and reports without waiting for the replies, but it has to keep reading those. They come in order, and `OK` means that the event or report is on disk. Every request is safe to repeat, so after `ERR try_again` or a lost connection, send whatever wasn't confirmed again.

## How it scores
- **The window** starts at a shopper's earliest exposure. They convert if they have an order in it, and both ends count.
- **The sample** is the first `sample` shoppers by time of exposure. Those who saw both designs are excluded. Later shoppers are only tallied, so waiting longer doesn't give chance another try.
- **The grace period** is how long to wait for events that are still on their way, so make it longer than your servers' worst delay. It runs after each window, after a late exposure arrives, and after an outage, which is a restart or a failure to save a shop's request.
- **The verdict** is `winner A` or `winner B` if the whole range is on that side of zero, and otherwise `inconclusive`. The range is Newcombe's interval for a difference of proportions.

Until it can be trusted, the verdict is `withheld`, and the reply gives only the total of conversions. It has a `reason` line for each of these that applies, in this order. The last three are only given once the sample is full and its windows have closed.

| Reason | Meaning |
|-|-|
| `unbalanced` | The groups don't fit the planned split (chi-square, p < 0.001). Look for a fault in assignment or logging. |
| `shops_unbalanced` | A named shop is skewed: its own groups are far from the split (chi-square above 20). A difference between shops could then pass for one between designs. |
| `too_many_excluded` | More than a tenth of the exposed shoppers saw both designs, or more than a tenth of those exposed while the sample was filling did. Look for a fault in assignment. |
| `sample_incomplete` | There are fewer shoppers than planned. |
| `windows_open` | Some of the sample are still in their window or grace period. |
| `shops_behind` | A named shop hasn't reported through the end of the sample's latest window. |
| `catching_up` | The grace period after an outage isn't over. |
| `too_few_outcomes` | At the overall rate, a group expects fewer than 5 shoppers who order, or 5 who don't. Check that orders are being sent. |

## Waiting for every shop
The server can't tell a quiet shop from one that's behind, unless the shop says so. To have the verdict wait for that, end the plan with 1 to 50 different names from SHOP_TOKENS:

    PLAN delivery split=50/50 sample=200 window=1h grace=0s shops=norte,sur

Only those shops may then send events. Each of them reports from time to time, even if it has no events:

    SENT delivery 2026-11-02T13:00:00-06:00

A shop with several servers or connections should only report a time once all of them have had their events confirmed up to it. Once anything on a connection has had `ERR try_again`, its reports get `ERR reconnect`. Connect again, resend whatever wasn't confirmed, and then report.

RESULT gains a line for each shop. It has the shop's shoppers in the sample, how many of them converted, and its *mark*, which is the latest time that it has reported. Here sur's orders may have gone missing:

    shop norte A=60 B=60 converted=100 sent=2026-11-02T19:00:00Z
    shop sur A=40 B=40 converted=0 sent=2026-11-02T19:00:00Z

The line ends with the hint `unbalanced` if its two counts fail the balance check. A withheld reply leaves `converted=` out where it could give a design's conversions away.

[NOTES.md](NOTES.md) has the finer rules and the limits.

## Warnings
These can change a verdict, or name the wrong winner, with no reason given.
- **Orders can be lost.** If they're refused, never sent or sent under the wrong ID, their shoppers seem not to have converted. So check the shops' `ERR` replies, `ordered_without_exposure` and each shop's `converted=`.
- **A rollout before closing excludes shoppers.** Seeing the other design does so even long after their window, and that's only noticed above a tenth. So close the experiment first.
- **A wrong date can't be noticed** if it's within the allowed range. An exposure that's dated too early moves its shopper's window for good.
- **A shop may be slower than the grace period.** So name the shops in the plan, or else check that they've all caught up before you close.
- **A milder skew withholds nothing, and a shop that serves just one design isn't checked.** So where shops convert at very different rates, the design that did worse in each of them can still win.
- **Setting the server's clock back can cut a late exposure's grace period short.** Its window, and the grace period after that, are still waited for.
- **After a crash, a data file that was cut short isn't refused,** as by a bad copy. The server starts without what was cut off.

## Data from earlier releases
The server opens the data of every earlier release. Take a backup before you upgrade, since an earlier release may refuse what a later one has written.
- A closed experiment keeps its reply, so a rule that was added after its closing doesn't apply to it. Those rules are the wait after an outage, the limits on exclusions, each shop's `converted=`, the check for skewed shops, and the two cases in which a late exposure's arrival isn't waited for.
- There's one exception. If the first release closed an experiment with windows open, upgrading rewords that reason's line.
- A shopper whom an earlier release excluded without keeping their time counts only toward the first limit on exclusions, even if they're exposed again.
- A stored event or report from before 2020 still counts, though it's refused if it's sent again.

## What's proved and what's tested
The proofs cover every input, and are about what the server works out, not how it's printed. They don't rule out a crash or a request that never finishes. They trust Stet's store to keep the data, and to say when a change is on disk.

**These are proved.**
- Only a shop can send events and reports, and only in its own name. Only an analyst can plan, read or close an experiment.
- A well-formed event or report is taken exactly when the rules and quotas allow it. It then changes only its own shopper or mark, and one that's refused changes nothing. Neither gets `OK` until it's saved, and no report is taken after `ERR try_again` on its connection.
- A shopper who saw both designs is excluded. Any other converts exactly when they have an order in their window, to the nanosecond. The order in which their events arrive, and repeats of them, can only affect when their grace period ends.
- A result is made from all of its experiment's shoppers and no others, and an open one is scored as of a moment during the request. The sample is the shoppers who were exposed first, and every count is exact. That includes each shop's counts, which go by who sent each shopper's earliest exposure, and add up to the totals.
- A shopper is waited for exactly as long as the rules on the grace period say. Every failure to save a shop's requests is noted as an outage.
- A verdict is given exactly when none of the eight reasons applies, and otherwise the reasons are just those that do. Both chi-square checks agree with Pearson's formula for any plan.
- A winner converted a larger share of its group, and the whole range is on its side. The rates and their difference are right to the nearest hundredth of a point.
- A withheld reply is the same, byte for byte, whichever of the exposed shoppers ordered, so long as the same number of the sample converted. The total can still tell something (see NOTES.md).
- Closing keeps the result that the experiment had at that moment, whatever happens later. Only a request that says `force` can close one without a verdict.
- A plan never changes, an excluded shopper stays excluded, a recorded event is never forgotten, a mark never goes back, and a closed experiment never changes. These are also checked on each write.

**These are only tested.**
- Parsing requests, matching tokens, and printing replies are only tested. That includes the winner's letter, a shop's `unbalanced` hint, and which shops, time or limit a reason names.
- So is that each valid line of a stream is recorded and gets `OK`, that a plain CLOSE gets `OK` whenever there's a verdict, and that its `OK` means closed.
- So is the timing: that a result waits for events that are being saved, that a start counts as an outage, when each outage is dated, and that a busy server never takes a real arrival for one from a fast clock.
- The ends of the range are compared with Newcombe's published table and a slow search, and the balance check's limit with the textbook p-value.
- Every reply of the whole server is compared with a [plain model](src/tests/model/server_model.tests), through restarts, a full disk, a fast clock, and late, misdated or repeated events. The model takes the range from the real code.
- Other tests cover crashes, disk faults, low memory, the limits on a connection, clients that act at once, and upgrades from each earlier release.

To check it all, run `stet prove --thorough` and then `stet test --thorough --scripts`.

## Size and speed
The two scripts in slow/ run the largest experiment, which has 3 million shoppers. On one machine, the server took about 60,000 events a second, kept them in about 300 MB, answered RESULT in 0.4 s and restarted in 3 s. Streams that run at once are slower, and with 50 shops it took about 24,000 events a second.
