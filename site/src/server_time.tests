type Delay = Int where 0 <= it <= 5_000
type Mishap = runs(ms: u32) | sleeps(ms: u32) | is_set(by_ms: i32)

test "the time that's worked out is close to the server's, or isn't given" (
  skew_ms: i32,
  request_ms: Delay,
  reply_ms: Delay,
  mishap: Mishap,
) {
  began = Moment.epoch()
  asked = DeviceTime { wall: began + Duration.from_ms(skew_ms), steady: Clock.monotonic() }
  delay = Duration.from_ms(request_ms + reply_ms)
  answered = DeviceTime { wall: asked.wall + delay, steady: asked.steady + delay }
  reading = reading_of(began + Duration.from_ms(request_ms), asked, answered)

  (true_ms, wall_ms, steady_ms) = match mishap {
    :runs(ms) => (Int(ms), Int(ms), Int(ms))
    :sleeps(ms) => (Int(ms), Int(ms), 0)
    :is_set(by_ms) => (0, Int(by_ms), 0)
  }

  worked_out = reading?.server_time(DeviceTime {
    wall: answered.wall + Duration.from_ms(wall_ms),
    steady: answered.steady + Duration.from_ms(steady_ms),
  })

  if worked_out is some(time) {
    expect (time - (began + delay + Duration.from_ms(true_ms))).ms().abs() <= 2_500
  } else {
    expect delay > 4s or mishap is not :runs(_)
  }
}
