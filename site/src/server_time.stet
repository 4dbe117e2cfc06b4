// Works out the server's time on a device whose own clock may be wrong, corrected or stopped.

// A reply that takes this long could be out by half of it.
pub const slowest_reply = 4s

// A device's two clocks. A person can set the first, and the second may stop while it sleeps.
pub data DeviceTime { wall: Moment, steady: MonotonicTime }

// What the server's clock said at one moment on the device.
pub data Reading { server: Moment, device: DeviceTime }

// The server read its clock at some point between the two, so this takes the middle.
pub fn reading_of(server: Moment, asked: DeviceTime, answered: DeviceTime) -> Reading? {
  delay = answered.steady - asked.steady
  if delay > slowest_reply { return none }
  Reading { server: server - delay / 2, device: asked }
}

// Returns none if the device's clocks have parted since, as there's no telling which is right.
pub fn Reading.server_time(self, now: DeviceTime) -> Moment? {
  elapsed = now.steady - @device.steady
  drift = now.wall - @device.wall - elapsed
  if drift.ms().abs() > 500 { none } else { @server + elapsed }
}
