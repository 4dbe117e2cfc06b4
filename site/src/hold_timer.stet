// The time that's left of a respondent's hold. The server alone decides when it's over.
import icons { Icon }
import ../../src/taking
import ./server_time { DeviceTime, Reading, reading_of, slowest_reply }

// With the slowest reply, this puts any mistake right within 15 seconds.
const recheck_after = 8s

pub view HoldTimer(until: Moment, answered: Int, total: Int) {
  var reading: Reading? = none
  var server_now: Moment? = none
  live left = @server_now.map(now => until - now)

  task keep_asking {
    loop {
      now = device_time()
      if @reading is not some(last)
          or last.server_time(now) is none
          or now.steady - last.device.steady >= recheck_after {
        if await ask_server() is some(fresh) { @reading = fresh }
      }

      await sleep(1s)
    }
  }

  task tick {
    restart on @reading

    loop {
      @server_now = @reading?.server_time(device_time())
      await sleep(time_to_next_figure(@left))
    }
  }

  <div class="hold" class.ending={@left is some(time) and time <= 1m}>
    <Icon name={icons.timer}/>
    <span role="timer">
      "Your place is held"
      if @left is some(time) {
        " for " <strong class="number">{countdown_text(time)}</strong>
      }
    </span>
    <small>"{answered} of {total} answered"</small>
  </div>
}

fn device_time() -> DeviceTime { DeviceTime { wall: Clock.now(), steady: Clock.monotonic() } }

fn ask_server() -> Reading? {
  asked = device_time()
  reply: Moment? = await race(
    () => some(await Server.taking.clock()) catch _ { none },
    () => {
      await sleep(slowest_reply)
      none
    },
  )

  reading_of(try reply, asked, device_time())
}

fn time_to_next_figure(left: Duration?) -> Duration {
  Duration.from_ms(((left?.ms() else 0) - 1).floor_mod(1_000) + 1)
}

fn countdown_text(left: Duration) -> Text {
  seconds = max(left.ms(), 0).ceil_div(1_000)
  (hours, minutes, rest) = (seconds / 3_600, seconds / 60 % 60, (seconds % 60).zero_pad(2))
  if hours > 0 { "{hours}:{minutes.zero_pad(2)}:{rest}" } else { "{minutes}:{rest}" }
}

expect countdown_text(9m + 4500ms) == "9:05"
expect countdown_text(1h + 2m) == "1:02:00"
expect countdown_text(0s - 3s) == "0:00"
