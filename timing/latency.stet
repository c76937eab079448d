// Learns how long a backend takes to reply, as TCP learns a round trip's time (RFC 6298).

// Even a perfectly steady backend needs some slack, since the host's timers fire a little late.
const min_margin = 1ms

pub type Latency { pub readonly typical: Duration, deviation: Duration, is_guess: Bool }

pub fn Latency.new(guess: Duration) -> Latency {
  Latency { typical: guess, deviation: guess / 2, is_guess: true }
}

pub fn Latency.learn(edit self, sample: Duration) {
  if @is_guess {
    self = Latency { ..Latency(sample), is_guess: false }
    return
  }

  error = sample - @typical
  @deviation += (error.abs() - @deviation) / 4
  @typical += error / 8
}

// How long to allow for a call. Nearly all of them take less.
pub fn Latency.allowance(self) -> Duration { @typical + max(@deviation * 4, min_margin) }
