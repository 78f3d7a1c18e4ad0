# Reviews

## 2027-01-08, at 698c3f3
**No bug was found.**

### What was tried
All of this ran on the built server, except the full disk, which was simulated.
- **Scoring:** 600 random experiments, compared with an independent model. Up to three shops sent at once, with repeats, ties, UTC offsets, and orders and reports a nanosecond either side of a window's end. The counts, reasons, ranges and shops' lines all matched, also after closing and `kill -9`.
- **Input:** strangers, the wrong role, odd bytes, times and durations, lines at each limit, a line sent a byte at a time or left unfinished, and all three quotas.
- **Data:** 16 stops and kills while streaming, failing writes, RESULT racing with events on a full disk, full memory, a second server, a linked folder, one replaced or removed in use, damaged files, and upgrades from two earlier builds. Confirmed events were only lost where their files had been cut or removed.
- **Size:** 3 million shoppers with random IDs, and 50 shops streaming to another experiment. RESULT took 0.4 s, CLOSE 1.5 s, and a restart with 5 million shoppers 7.5 s.

### For the owner to decide
None of these is counted as a bug, since they follow from README.md, NOTES.md or the way that the store starts. But each could hurt a user, and the worst come first. The plan is `split=50/50 sample=200 window=1h grace=0s`. In "the usual events", 40 of A's 100 shoppers order and 60 of B's, so B wins.

1. **Lost orders can name the wrong winner.** With `shops=norte,sur`, norte sent A's usual events and sur sent B's, but sur's orders had no UTC offset and got `ERR bad_time`. Both reported, and RESULT said `winner A`, by 40 points. The only sign of the lost orders was sur's `converted=0`, which wasn't shown until there was a verdict (open question 1 in NOTES.md). Writing B's IDs in capitals on the orders gave the same winner, with `ordered_without_exposure 60`. Should RESULT show refused events, or be withheld when many orders match nobody?
2. **A shop whose clock is far behind can reverse the winner, with no sign.** After the usual events, 40 of B's converted shoppers were exposed to B again, dated `0001-01-01T00:00:00Z`, as an unset time often is. Each got `OK`, their windows moved to the year 1, and `winner B` became `winner A`. That can't be undone. Should a plan have an earliest time?
3. **Starting a rollout before closing can make a winner.** With 40 of 100 converted in each group, and 8 of 20 shoppers after the sample, RESULT was `inconclusive`. A week later, 20 of A's buyers saw B. That's under a tenth, and RESULT said `winner B`. Should an exposure after a shopper's window exclude them?
4. **CLOSE can fix a verdict that nobody has read.** With `shops=norte`, RESULT said `winner B`. norte then sent 40 more of A's orders, dated before its own mark. CLOSE got `OK`, and fixed `winner A`. Nothing shows that the report was untrue. Should RESULT tally such events?
5. **Later traffic can clear `too_many_excluded`.** The usual events and 100 shoppers who saw both designs were withheld. The next day, 700 new shoppers saw only B, and the very same sample gave `winner B`. Should the limit go by those exposed while the sample was filling?
6. **After a crash, a data file that's cut short isn't refused.** The usual events were sent one at a time, the experiment was closed, and the server killed. With the last tenth of state.1's contents cut off, as by a bad copy, it logged only that it was removing 51 bytes, and started. The experiment was open again, and `inconclusive`. After a clean stop, the same cut is refused with exit code 4. README.md says nothing about backups, or copying the data.
7. **A withheld reply can show which design converted.** Between two readings, B grew by one and `converted` went from 0 to 1. NOTES.md accepts this.
8. **Nothing is ever freed.** At 1,000 experiments, PLAN gets `ERR full`, even after one is closed. And events are still taken after their experiment has grown too large to score, so its RESULT gets `ERR low_memory` until the server has more memory.

## 2027-01-08, at 010c463
**One small bug was found.** It names no wrong winner and loses no data. This review looked where the one above didn't, and uses the same plan and "usual events".

### The bug: with `grace=0s`, a verdict is sometimes withheld for windows that ended months ago
- **Input:** Send the usual events, dated `2026-11-02T18:00:00Z`. Then have three connections each stream 6,000 exposures of new shoppers, with that same time, to A and B in turn, without waiting for replies. Meanwhile, send RESULT or a plain CLOSE.
- **The right answer:** A verdict, and `OK` for CLOSE. Every window ended two months ago, there's no grace period, and the sample is full and balanced however many of those exposures have been taken. README.md gives `windows_open` only for shoppers who "are still in their window or grace period", and says that a plain CLOSE gets `OK` whenever there's a verdict.
- **What it did:** 81 of 694 readings were withheld for that reason alone, as in `reason windows_open: orders may still arrive for 93 of the sample's shoppers`. In 100 such experiments, a CLOSE sent 20 ms into the streams got `ERR withheld` 6 times. It was rare with two streams, and wasn't seen with one. Once the streams had ended, CLOSE always got `OK`.

### What else was tried
All of this ran on the release build, except the change of clock, which was simulated.
- **Callers at once:** two CLOSEs racing with three streams (60 times, and each closed result had exactly the confirmed shoppers), 40 rival plans, and 40 readings of a million shoppers, with and without a memory limit.
- **Connections:** CRLF, half-closing after 460,000 lines, hanging up during RESULT, never reading, 10 real minutes of silence, and 400 strangers with only 256 file descriptors.
- **Settings:** base64, non-ASCII, very long and repeated tokens, malformed and JSON lists of them, and a printed plan sent back as a PLAN.
- **Deploys:** upgrades from four earlier releases, including the first, going back to each of them, 12 kills during or just after an upgrade, six hand-overs by `STET_TAKE_OVER` while streaming, and SIGTERM during a large CLOSE. Nothing confirmed was lost.
- **Limits:** reporting, closing, restarting and 50 shops' connections resending on full memory, and 1,000 shoppers with 1,000 orders each.

### For the owner to decide
These aren't counted as bugs, since they follow from README.md or NOTES.md, or were deliberate. The worst come first.

1. **The design that did worse in every shop can be named the winner.** With `shops=norte,sur`, norte converted 16 of 80 on A (20%) and 2 of 20 on B (10%). sur converted 16 of 20 on A (80%) and 56 of 80 on B (70%). RESULT said `winner B`, by 26 points, with a range of 12.24 to 38.41. The only sign was `unbalanced` on both shops' lines, which README.md says "only says where to look". Should an unbalanced shop withhold the verdict?
2. **If the server's clock is briefly fast, the verdict is held up for as long as it was ahead.** The clock was a year ahead for one of the usual exposures, and was then put right. 300 days later, RESULT still said `windows_open` for 1 shopper, and CLOSE got `ERR withheld`. Neither a restart nor sending that exposure again helped. Should an arrival that's in the future still be waited for?
3. **A plan is taken even if its sample is too small ever to give a verdict.** `split=50/50 sample=19` and `split=1000/1 sample=1000` both got `OK`. With 2,000 shoppers at different times, the first ended in `too_few_outcomes`, for which README.md says to check that orders are being sent. A plan can't be changed. Should PLAN refuse these?
4. **Nothing records who did what.** A second analyst's `CLOSE name force` ended the first one's experiment for good, and neither RESULT nor the log named them. With no `shops=`, 20 orders from a shop that had exposed nobody turned `inconclusive` into `winner B`, and left no trace of that shop. A wrong token wasn't logged either.
5. **Scoring needs more memory than NOTES.md suggests.** It says about 30 spare bytes a shopper, but the last quarter of the limit can't be used. A million shoppers took 55 MB, and RESULT got `ERR low_memory` with `STET_MEMORY=120M`. It worked at 128M.
6. **Rule 9 has one exception.** If the first release (ae08c2f) closed an experiment with windows open, upgrading rewords its `windows_open` line. The numbers stay the same, and the wording changed before that rule covered upgrades.
