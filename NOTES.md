# Notes

## Rules that must always hold
1. An order placed before the shopper's exposure, or after their window, never counts, and each shopper converts at most once.
2. A shopper who saw both designs is in neither group, and is tallied as excluded.
3. No verdict is given before the planned sample is complete, while the groups fail the balance check, or until every named shop has reported through the end of every window in the sample.
4. No open experiment gives a verdict while a shop is skewed, while either limit on exclusions fails, or during its wait after an outage.
5. The design that converted a smaller share of its shoppers is never named the winner.
6. An event or a report that was answered `OK` is never lost, and a mark never goes back.
7. The order in which confirmed events arrived affects no count and no check, but only when the grace period ends.
8. An event or a report that's refused for what it says changes nothing, and one that's taken changes only its own shopper or mark.
9. No report moves a mark once anything on its connection has had `ERR try_again`.
10. A plan never changes, and neither does a closed experiment's reply, whether by a restart, a failed save or an upgrade. README.md gives the one exception, for the first release.
11. A plain CLOSE that closes an experiment always leaves it with a verdict.
12. A withheld reply depends on the orders of exposed shoppers only through the sample's total of conversions.
13. A result counts every event that was taken before the time that it's scored at.
14. The shops' counts add up to the groups' sizes, and their conversions to the `converted` line. No shop has more conversions than shoppers.
15. While the server's clock is right, a late exposure gets its whole grace period, however busy the server is.

## Other rules

### Plans
- Each side of a split is 1 to 1,000, and a sample is 1 to 1,000,000.
- A plan that's repeated may spell its durations differently and list its shops in any order, but `split=1/1` isn't `split=50/50`. Any other plan for that name gets `ERR plan_is_fixed`.
- A list of shops that's malformed, or names one with no token, gets `ERR bad_shops` ahead of that, unless the plan is a repeat. A word after `grace=` that doesn't begin with `shops=` gets `ERR bad_arguments`.
- Tokens with the same name are one shop. A shop that has lost its token is still waited for, until it gets one again or the experiment is closed by force.
- A shop whose name breaks the rule for names can't be in a plan, but can send events for a plan that names no shops.

### Events and reports
- The refusals come in this order: `closed`, `not_in_plan`, `old_time` (before `2020-01-01T00:00:00Z`) and `future_time`. A report also gets `not_in_plan` if the plan names no shops. Times from before the plan was made are taken, so that a backlog can be replayed.
- A connection whose reports get `ERR reconnect` still has its events taken. While saves still fail, its reports get `ERR try_again` instead.
- A time is kept to the nanosecond. Further digits are dropped, and a leap second is read as the second after it.
- An event counts by its own time, even if it's from before its shop's mark or arrives after the grace period. So a verdict can change until the experiment is closed.

### Counting
- An excluded shopper's place goes to the next one to have been exposed. Those who tie with the exposure that fills the sample, to the microsecond, are all in it, so it can be larger than planned.
- `ordered_without_exposure` counts shoppers who have orders and no exposure at all, and never withholds a verdict. One who only ordered before their exposure is in their group, unconverted.
- A shopper and their conversion belong to the shop that sent their earliest exposure, whichever shop sent the order. A tie in the same nanosecond goes to the first shop in byte order, and doesn't restart the grace period.
- A shop's mark is shown in UTC, or as `sent=none`. Its `converted=` and its hint change no verdict.
- The range is rounded to a hundredth of a point before it's judged, so one that's shown as reaching 0.00 is inconclusive. Halves are rounded away from zero.

### Withholding
- Every reason is judged afresh at each reading, on the sample so far, so it can clear or come back. A plan can't change the statistical levels.
- The balance check is too quick to fail while a group expects fewer than about 5 shoppers, as with groups of 1 and 6 in a 1/99 split. A shop is only checked for skew once the split expects at least 5 of its shoppers in each design.
- The first limit on exclusions counts the sample, the excluded and those exposed after the sample. The second only applies once the sample is full, and counts it and the excluded whose earliest exposure is no later than its last, to the microsecond.
- A reason's line names the shops that are skewed, the first limit that fails, the shops that are behind and the time that they have to reach, or when an open experiment's wait ends. A shop with no mark is behind.
- A withheld reply shows the total of conversions, since noticing missing orders matters more than stopping a determined analyst. That gives a design's conversion away if the other group is empty, or if nobody or everybody converted. An analyst who keeps asking while traffic is light can also match each new conversion to the group that just grew.
- It shows the shops' conversions only if nobody in the sample converted, everybody did, or they all belong to one shop. Otherwise no shop's line has `converted=`, and that's for good if it's closed by force.

### Waiting and the clock
- A shopper is waited for until a grace period has run from both their window's end and their earliest exposure's arrival. The arrival is left out in two cases: with `grace=0s`, and while it's more than 5 minutes ahead of the server's clock. It's waited for again if the experiment is still open when the clock gets that near.
- The wait after an outage is one whole grace period from the server's start, and from the last `ERR try_again` for any event or report. One for a sign-in, a connection that's turned away or an analyst's command begins no wait. Nor does a save that fails while RESULT or CLOSE is scoring count for that request.
- Setting the clock forward shortens that wait, and setting it back prolongs it. If the server starts, or a save fails, while its clock is a year fast, `catching_up` lasts that year, or until the next restart.
- RESULT and CLOSE score as of the server's clock, to the millisecond. A RESULT that waits more than 5 minutes for the disk starts over, and so does a plain CLOSE that hasn't begun to close.

### Reading and closing
- RESULT waits for the events that are being saved. It works on a full disk, but gets `ERR try_again` while the disk's syncs are failing.
- A plain CLOSE that closes an experiment holds up all events while it scores, which takes a fraction of a second at the largest size. If it's stopped partway, it gets `ERR try_again`. One that gets `ERR withheld` changes nothing.
- Either form of CLOSE replies `OK` for an experiment that's already closed, and changes nothing. Any word but `force` after the name gets `ERR bad_arguments`.

### Limits
- The quotas are 1,000 experiments, 3,000,000 shoppers in each, and 1,000 different order times for each shopper. Shoppers who only ordered count toward the 3,000,000. A result doesn't show that events were refused, and a refusal for a quota doesn't hold back later reports.
- Data is never removed. Every experiment stays in memory and on disk, and if either fills up, events get `ERR try_again`.
- Scoring needs about 30 bytes of spare memory for each of the experiment's shoppers, and can't use the last quarter of the memory limit. Without that room, RESULT and a plain CLOSE get `ERR low_memory`, and nothing changes. `CLOSE name force` doesn't score.
- A connection is closed after a failed sign-in, after a line of over 1,024 bytes (`ERR too_long`), after a line that's left unfinished for 30 seconds, or after 10 minutes of silence. Any other refusal leaves it open. A PLAN whose `shops=` is within those 1,024 bytes may run to 4,274, so that 50 of the longest names fit.
