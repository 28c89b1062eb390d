// The stamps are tested through `turns.update`, in src/turns.tests.

// The same date, as a machine would give it that had been up for much longer.
pub fn before_restart(today: Instant) -> Instant {
  Instant { ..today, since_boot: today.since_boot + 1_000_000_000_000 }
}
