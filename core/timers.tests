test "the timers that weren't canceled come out in order" (
  deadlines: List<Int>,
  canceled: List<u8>,
) {
  var tasks = List.filled(deadlines.size, Task {}), timers = Timers.new(u32(deadlines.size))
  var left = List<Timer>()
  for id, deadline in deadlines {
    timers.start(edit tasks, Timer { deadline, id: u32(id) })
    left.push(Timer { deadline, id: u32(id) })
  }

  for id in canceled {
    if id >= tasks.size { continue }
    timers.cancel(edit tasks, id)
    left.retain(timer => timer.id != id)
  }

  for timer in left.sorted_by(each => (each.deadline, each.id)) {
    expect timers.earliest() == timer
    timers.cancel(edit tasks, timer.id)
  }

  expect timers.earliest() is none
}
