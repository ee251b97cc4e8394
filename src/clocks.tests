// On this clock, any call that's timed takes 10 ms, however little it does. So it shows
// only what timing a call adds, which is too much if the call has few readings.
pub shared type TickingClock { pub now: Int = 0 }

pub TickingClock is FineClock {
  fn nanos(edit self) -> Int {
    @now += 10_000_000
    @now
  }
}
