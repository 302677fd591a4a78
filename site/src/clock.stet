// Measures real time for an evening's clock, which doesn't slow down with the frames as a try does.
import tab

// The time up to which it has been read. It's none after the tab has been hidden.
var read_ms: F64? = none

pub fn start(now_ms: F64) { @read_ms = now_ms }

// The seconds that have passed in a visible tab since the last call.
pub fn take_elapsed(now_ms: F64) -> F64 {
  since = @read_ms else now_ms
  until = max(since, now_ms)
  @read_ms = if tab.visible { until } else { none }
  (until - since) / 1000.0
}

task stop_while_hidden {
  restart on tab.visible

  @read_ms = none
}
