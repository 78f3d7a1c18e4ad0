# Reviews

## 2027-01-08, at 698c3f3
**No bug was found.**

### What was tried
All of this ran on the built server, except the full disk, which was simulated.
- **Scoring:** 600 random experiments, compared with an independent model. Up to three shops sent at once, with repeats, ties, UTC offsets, and orders and reports a nanosecond either side of a window's end. The counts, reasons, ranges and shops' lines all matched, also after closing and `kill -9`.
- **Input:** strangers, the wrong role, odd bytes, times and durations, lines at each limit, a line sent a byte at a time or left unfinished, and all three quotas.
- **Data:** 16 stops and kills while streaming, failing writes, RESULT racing with events on a full disk, full memory, a second server, a linked folder, one replaced or removed in use, damaged files, and upgrades from two earlier builds. Confirmed events were only lost where their files had been cut or removed.
- **Size:** 3 million shoppers with random IDs, and 50 shops streaming to another experiment. RESULT took 0.4 s, CLOSE 1.5 s, and a restart with 5 million shoppers 7.5 s.

### For the owner to decide
None of these is counted as a bug, since they follow from README.md, NOTES.md or the way that the store starts. But each could hurt a user, and the worst come first. The plan is `split=50/50 sample=200 window=1h grace=0s`. In "the usual events", 40 of A's 100 shoppers order and 60 of B's, so B wins.

1. **Lost orders can name the wrong winner.** With `shops=norte,sur`, norte sent A's usual events and sur sent B's, but sur's orders had no UTC offset and got `ERR bad_time`. Both reported, and RESULT said `winner A`, by 40 points. The only sign of the lost orders was sur's `converted=0`, which wasn't shown until there was a verdict (open question 1 in NOTES.md). Writing B's IDs in capitals on the orders gave the same winner, with `ordered_without_exposure 60`. Should RESULT show refused events, or be withheld when many orders match nobody?
2. **A shop whose clock is far behind can reverse the winner, with no sign.** After the usual events, 40 of B's converted shoppers were exposed to B again, dated `0001-01-01T00:00:00Z`, as an unset time often is. Each got `OK`, their windows moved to the year 1, and `winner B` became `winner A`. That can't be undone. Should a plan have an earliest time?
3. **Starting a rollout before closing can make a winner.** With 40 of 100 converted in each group, and 8 of 20 shoppers after the sample, RESULT was `inconclusive`. A week later, 20 of A's buyers saw B. That's under a tenth, and RESULT said `winner B`. Should an exposure after a shopper's window exclude them?
4. **CLOSE can fix a verdict that nobody has read.** With `shops=norte`, RESULT said `winner B`. norte then sent 40 more of A's orders, dated before its own mark. CLOSE got `OK`, and fixed `winner A`. Nothing shows that the report was untrue. Should RESULT tally such events?
5. **Later traffic can clear `too_many_excluded`.** The usual events and 100 shoppers who saw both designs were withheld. The next day, 700 new shoppers saw only B, and the very same sample gave `winner B`. Should the limit go by those exposed while the sample was filling?
6. **After a crash, a data file that's cut short isn't refused.** The usual events were sent one at a time, the experiment was closed, and the server killed. With the last tenth of state.1's contents cut off, as by a bad copy, it logged only that it was removing 51 bytes, and started. The experiment was open again, and `inconclusive`. After a clean stop, the same cut is refused with exit code 4. README.md says nothing about backups, or copying the data.
7. **A withheld reply can show which design converted.** Between two readings, B grew by one and `converted` went from 0 to 1. NOTES.md accepts this.
8. **Nothing is ever freed.** At 1,000 experiments, PLAN gets `ERR full`, even after one is closed. And events are still taken after their experiment has grown too large to score, so its RESULT gets `ERR low_memory` until the server has more memory.
