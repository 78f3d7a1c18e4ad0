// Lemmas that tie the sort in `time_filled` to the definition of the sample.
part of tally

// In a sorted list, `rank` times are earlier than `time` exactly if the one at that rank is.
proof fn rank_in_sorted(times: [Moment], time: Moment, rank: Int) {
  require rank >= 1,
    every j in 0..times.size {
      every i in 0..j { times[i] <= times[j] }
    }

  claim (times.count(other => other < time) >= rank)
    == (rank <= times.size and times[rank - 1] < time)

  if rank > times.size { return }
  if times[rank - 1] < time {
    prove times[..rank].count(other => other < time) == rank
    prove times == times[..rank] + times[rank..]
  } else {
    prove times[rank - 1..].count(other => other < time) == 0
    prove times == times[..rank - 1] + times[rank - 1..]
  }
}

proof fn earlier_times_are_counted(standings: [Standing], time: Moment) {
  claim standings.filter_map(standing => exposure_time(standing)).count(other => other < time)
    == exposed_before(standings, time)
}
