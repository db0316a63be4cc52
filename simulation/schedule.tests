test "the earliest entry is the least of a plain list" (extra_grains: u8, changes: List<(u8, u8)>) {
  count = 1 + Int(extra_grains) % 20
  var schedule = Schedule(count), times = List.filled(count, F64.infinity())
  for (choice, time) in changes {
    grain = Int(choice) % count
    times[grain] = if time == 0 { F64.infinity() } else { F64(time) }
    schedule.set(grain, times[grain])

    earliest = schedule.earliest()
    expect earliest.time == times.min() and times[earliest.grain] == earliest.time
  }
}
