// The clock of the scripts in test/.

import unix

// Tests run beside the scripts, so the wall clock wouldn't do.
pub fn cpu_time() -> Duration {
  Duration.from_ms(unix.Process.read_clock(:thread) / 1_000_000)
}
