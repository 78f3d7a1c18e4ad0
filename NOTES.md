# Notes

## Rules that must always hold
1. An order placed before the shopper's exposure, or after their window, never counts.
2. Each shopper converts at most once, however many orders they place and however often an event is sent.
3. A shopper who saw both designs is in neither group, and is tallied as excluded.
4. No winner is named before the planned sample is complete.
5. No winner is named while the groups fail the balance check, and no open experiment gives a verdict while a shop fails its own check. Neither depends on the order in which events arrived.
6. The design that converted a smaller share of its shoppers is never named the winner.
7. An event that was answered `OK` is never lost, and the order in which such events arrived affects nothing but when the grace period ends.
8. An event that's refused for what it says changes nothing, and one that's taken changes only its own shopper. The same goes for a shop's report and its own mark.
9. A plan never changes, and neither does a closed experiment's reply, whether by a restart, a failed save or an upgrade. The one exception is that if the first release closed an experiment with windows open, upgrading rewords that reason's line.
10. A withheld reply depends on the orders of exposed shoppers only through the sample's total of conversions.
11. A result counts every event that was taken before the time that it's scored at.
12. A plain CLOSE that closes an experiment always leaves it with a verdict.
13. No open experiment gives a verdict during its wait after an outage, or while either limit on exclusions fails: a tenth of all its exposed shoppers, and a tenth of those who were exposed while its sample was filling. Neither limit depends on the order in which events arrived.
14. No verdict is given until every shop that the plan names has reported through the end of every window in the sample.
15. A mark never goes back, and a confirmed one is never lost.
16. The shops' counts add up to the groups' sizes, and don't depend on the order in which events arrived.
17. No report moves a mark once anything on its connection has had `ERR try_again`.
18. The conversions that are shown for the shops add up to the `converted` line.
19. A shop's conversions are never more than its shoppers, and don't depend on the order in which events arrived.
20. While the server's clock is right, a late exposure gets its whole grace period, however busy the server is.

## Other rules
- Seeing the other design excludes a shopper at any time, even after their window, and the next shopper to have been exposed takes the place. So close an experiment before the winner is rolled out to everyone, or the rollout will exclude the other group.
- Orders without an exposure are only tallied, however many there are.
- A verdict can change until the experiment is closed. An event that arrives after the grace period still counts by its own time.
- A withheld reply shows the total of conversions, since noticing missing orders matters more than stopping a determined analyst. It gives a design's conversion away if the other group is empty, or if nobody or everybody converted. An analyst who keeps asking while traffic is light can also match each new conversion to the group that just grew.
- A withheld reply shows the shops' conversions only if nobody in the sample converted, everybody did, or they all belong to one shop. Otherwise no shop's line has `converted=`, and that's for good if the experiment is closed by force.
- Data is never removed. Every experiment stays in memory and on disk, and if either fills up, events get `ERR try_again`.
- The statistical levels are fixed, at p < 0.001 for the balance check, a chi-square of 20 for a shop's, and 95% for the range. A plan can't change them.
- Shoppers whose exposure ties with the one that fills the sample, to the microsecond, are all in it, so it can be larger than planned.
- If an exposure arrives after its window has ended, the grace period runs from its arrival. An arrival that's more than 5 minutes ahead of the server's clock isn't waited for. That's judged afresh at each reading, so if the experiment is still open when the clock gets that near, it's waited for then. With no grace period, no arrival is waited for. Neither exception applies to an experiment that was closed by a release that didn't have them.
- An event or a report more than 5 minutes ahead of the server's clock is refused with `ERR future_time`. An old one is taken back to the start of 2020, even from before the plan, so that a backlog can be replayed. A report gets the same 5 minutes as an event because a shop dates both by one clock.
- An event or a report from before 2020 gets `ERR old_time` even if an earlier release stored it, and the stored one still counts. That comes before `future_time`, should the server's clock be so far back that both apply.
- An event's time is kept to the nanosecond. Further digits are dropped, and a leap second is read as the second after it.
- RESULT and CLOSE score as of the server's clock, to the millisecond. A RESULT that waits more than 5 minutes for the disk starts over, and so does a plain CLOSE that hasn't begun to close.
- The wait after an outage goes by the server's clock too, so setting that forward shortens it, and setting it back prolongs it. If the server starts, or a save fails, while its clock is a year fast, `catching_up` lasts that year, or until the next restart.
- Only an event's or a report's `ERR try_again` begins a wait. One for a sign-in, a connection that's turned away or an analyst's command doesn't.
- RESULT and CLOSE count the failed saves of events and reports that came before them. One that comes while they're being scored counts as coming after.
- RESULT waits for the events that are being saved. It works on a full disk, but gets `ERR try_again` while the disk's syncs are failing.
- Scoring needs about 30 bytes of spare memory for each of the experiment's shoppers, and can't use the last quarter of the memory limit. Without that room, RESULT and a plain CLOSE get `ERR low_memory`, and nothing changes. `CLOSE name force` doesn't score.
- A plain CLOSE that closes an experiment holds up all events while it scores, which takes a fraction of a second at the largest size. If it's stopped partway, it gets `ERR try_again`.
- Either form of CLOSE replies `OK` for an experiment that's already closed, and changes nothing. Any word but `force` after the name gets `ERR bad_arguments`.
- The balance check looks at the sample so far, including shoppers whose windows are open. It's made afresh at each reading, so a failure can clear. It's too quick to fail while a group expects fewer than about 5 shoppers, as with groups of 1 and 6 in a 1/99 split.
- Each shop's check is made in the same way, even before the sample is full. A milder skew withholds nothing, so where shops convert at very different rates, the design that did worse in each can still win. It doesn't apply to an experiment that was closed by a release that had no such check.
- The limits on exclusions are also judged afresh at each reading, the first even before the sample is full. Neither applies to an experiment that was closed by a release that didn't have it.
- A shopper whom an earlier release excluded is in neither of the second limit's two numbers, even if they're exposed again.
- `ordered_without_exposure` counts shoppers who have orders and no exposure at all. One who only ordered before their exposure is in their group, unconverted.
- The range is rounded to a hundredth of a point before it's judged, so one that's shown as reaching 0.00 is inconclusive.
- Each side of a split is 1 to 1,000, and a sample is 1 to 1,000,000.
- A plan that names a shop with no token gets `ERR bad_shops`, and not `ERR plan_is_fixed`, unless it's an exact repeat. A word after `grace=` that doesn't begin with `shops=` gets `ERR bad_arguments`.
- A shop that has lost its token is still waited for, until it gets one again or the experiment is closed by force.
- Exposures tie for a shopper's shop only if they're in the same nanosecond. A tie that moves the shopper to another shop doesn't restart their grace period.
- A shop whose name in SHOP_TOKENS breaks the rule for names can't be in a plan, but can send events for a plan that names no shops.
- The quotas are 1,000 experiments, 3,000,000 shoppers in each, and 1,000 different order times for each shopper. Shoppers who only ordered count toward the 3,000,000. A result doesn't show that events were refused, and a refusal for a quota doesn't hold back later reports.
- A connection is closed after a failed sign-in, after a line of over 1,024 bytes (`ERR too_long`), after a line that's left unfinished for 30 seconds, or after 10 minutes of silence. Any other refusal leaves it open. A PLAN whose `shops=` is within those 1,024 bytes may run to 4,274, so that 50 of the longest names fit.
- A data file that was cut short is refused after a clean stop, but not after a crash.
