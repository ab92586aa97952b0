// The server keeps the reply to a write that has an idempotency key, in memory that every household
// shares.
import server/scenarios { stored_rows }
import ./helpers { holder_of, issue_key, report_all, set_up }
import ./main

with scenarios

fn with_server(scenario: fn()) { scenarios.run(main.main, scenario) }

fn replies_kept() -> Int { stored_rows("kit_keys_used").size }

test "a household can't pile up kept replies by changing its meter's key" {
  with_server(() => {
    ann = set_up("ann")
    for _ in 0..3 {
      key = issue_key(ann, "hall", "meter")
      for i in 0..500 {
        _ = report_all(holder_of(key).with_header("idempotency-key", "{i}"), [])
      }

      expect ann.delete("/keys/{key.text_at("id")}").status() == 204
    }

    expect replies_kept() <= 1_000
  })
}
