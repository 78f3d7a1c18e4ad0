# Notes

## Open questions
SPEC.md leaves these open. Each has the answer that the program gives today.

- **Does seeing the other design exclude a shopper even after their window has ended?** Yes, at any time. So close an experiment before the winner is rolled out to everyone, or the rollout will exclude the other group.
- **Do excluded shoppers count toward the planned sample?** No. The next shopper to have been exposed takes the place.
- **Should many exclusions withhold the verdict by themselves?** They don't. They're tallied, and they withhold it only if they unbalance the groups.
- **How strict are the statistics?** The groups fail the balance check at p < 0.001, and the range has 95% confidence. A plan can't change either.

## Rules that must always hold
1. An order placed before the shopper's exposure, or after their window, never counts.
2. Each shopper converts at most once, however many orders they place and however often an event is sent.
3. A shopper who saw both designs is in neither group, and is tallied as excluded.
4. No winner is named before the planned sample is complete.
5. No winner is named while the groups fail the balance check.
6. The design that converted a smaller share of its shoppers is never named the winner.
7. An event that was answered `OK` is never lost, and the order in which events arrive doesn't change the result.
