// Starts the built server on rows that an earlier release saved. It has to refuse those that break
// a rule, and name the rule.
import exec
import io
import settings
import /share/rights { Year }
import ./support/earlier_release { exclusive_books, Missing }

type Serving {}

// Returns the server's log if it refuses to start. Otherwise it's stopped once it's serving.
fn refusal() -> Text? {
  program = settings.text("PROGRAM") else panic("PROGRAM isn't set")

  // By default only the log's last 1,000 bytes are kept, which may begin after the rule's name.
  stop = exec.StopOptions { error_bytes: 100_000 }
  ended = exec.run_streaming("{program}", timeout: 30s, stop: stop, output => {
    if output.contains("ready") { fail Serving {} }
  }) catch Serving(_) {
    return none
  }

  if ended.code() == 0 { panic("the server ended as if nothing were wrong") }
  ended.error.utf8_lossy()
}

// Ann has exclusive contracts for years 1–5, and from `second_from` to year 9.
fn check(second_from: Year, missing: Missing, broken_rule: Str?) {
  earlier_release.save("data", [exclusive_books(1, 5), exclusive_books(second_from, 9)], missing)
  match (refusal(), broken_rule) {
    (none, none) => {}
    (none, some(rule)) => panic("the server started on rows that break the rule \"{rule}\"")
    (some(log), some(rule)) if log.contains("break its invariant \"{rule}\"") => {}
    (some(log), _) => panic("the server refused to start for the wrong reason: {log}")
  }

  io.remove_tree("data")
}

fn main() {
  check(6, :nothing, none)
  check(5, :nothing, "an exclusive license never overlaps another")
  check(6, :offer, "a series has its offers and their pictures")
  check(6, :picture, "a series has its offers and their pictures")
  check(6, :series, "a career has a series, and ends at its last offer")
}
