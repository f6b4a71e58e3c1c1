// The tests' own rules for a window, which share no code with the package.

import photons { Click, Window }

pub fn corrected_time(window: Window, click: Click) -> i128 {
  if not window.delays.has(click.channel) { return click.time }
  i128(click.time) - window.delays[click.channel]
}

fn is_wanted(window: Window, click: Click) -> Bool {
  time = corrected_time(window, click)
  if window.start is some(start) and time < start { return false }
  if window.end is some(end) and time >= end { return false }
  if window.channels is some(channels) and not channels.has(click.channel) { return false }
  true
}

// Returns what the window gives of these clicks, or none if a time among those doesn't fit in an
// Int.
pub fn given_by(window: Window, clicks: [Click]) -> List<Click>? {
  var given = List<Click>()
  for click in clicks.filter(each => is_wanted(window, each)) {
    given.push(Click { channel: click.channel, time: try Int.of(corrected_time(window, click)) })
  }

  given
}
