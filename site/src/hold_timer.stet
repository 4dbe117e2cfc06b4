// The time that's left of a respondent's hold. The server alone decides when it's over.
import icons { Icon }
import ../../src/taking

pub view HoldTimer(until: Moment, answered: Int, total: Int) {
  var server_time: Moment? = none
  live left = @server_time.map(now => until - now)

  // A device's clock may be minutes out, so this counts by the server's.
  task tick {
    skew = (await Server.taking.clock() catch _ { Clock.now() }) - Clock.now()
    loop {
      @server_time = Clock.now() + skew
      await sleep(1s)
    }
  }

  <div class="hold" class.ending={@left is some(time) and time <= 1m}>
    <Icon name={icons.timer}/>
    <span role="timer">
      "Your place is held"
      if @left is some(time) {
        " for " <strong class="number">{countdown_text(time)}</strong>
      }
    </span>
    <small>"{answered} of {total} answered"</small>
  </div>
}

fn countdown_text(left: Duration) -> Text {
  seconds = max(left.ms(), 0).ceil_div(1_000)
  (hours, minutes, rest) = (seconds / 3_600, seconds / 60 % 60, (seconds % 60).zero_pad(2))
  if hours > 0 { "{hours}:{minutes.zero_pad(2)}:{rest}" } else { "{minutes}:{rest}" }
}

expect countdown_text(9m + 4500ms) == "9:05"
expect countdown_text(1h + 2m) == "1:02:00"
expect countdown_text(0s - 3s) == "0:00"
