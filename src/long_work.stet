// How long a request may compute. Most routes read a whole design, and some go through all its
// situations. The largest design has a million of those, and its check takes about 10 s.
import server/db { Tx }
import ./design { Design }

// This is both a request's limit on CPU time and the longest pause in its transaction, since the
// transaction is idle for as long as the request computes.
pub const time_limit = 30s

// The database usually ends a transaction that's idle for 3 s, which is enough unless the design
// has an `ask_if`.
pub fn allow_pauses(edit tx: Tx, design: Design) {
  if design.questions.all(question => question.ask_if is none) { return }
  _ = tx.one<Text>(
    "select set_config('idle_in_transaction_session_timeout', {time_limit.ms()}::text, true)"
  )
}
