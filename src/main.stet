// A service that earns service contracts along failure-emergence curves.
//
// What must never happen, and what stops it:
// - A stored curve decreases, or doesn't end at one million. The claims on `Curve` rule that out.
// - A contract has any curve but the one in force at its sale, or is booked in a month whose close
//   has begun. `State.rules` refuses those, and it's proved that no route or job tries.
// - A contract earns more than its price, or has a refund that isn't what the curve at sale gives.
//   The claims on `Contract` rule those out.
// - A closed month's figures change, or a refund changes or leaves the books, so that a contract
//   could be refunded twice. `State.rules` refuses those, and it's proved that no route or job
//   tries.
// - A sale is removed by another team, or once its month's close has begun. `State.rules` refuses
//   those, and it's proved that no route or job tries the second.
// - A removal changes another contract or a curve, or a new sale inherits from a removed one. The
//   claims on `remove_sale` and `record_sale` rule those out.
// - A sale is answered 201, but isn't in the books. `post_contract` looks before it repeats a
//   reply, and repeats.tests tries it.
// - A month's totals differ from its contracts'. proofs/books.stet rules that out, and
//   `State.rules` checks their sums.
// - A close leaves a contract out, or a cent is lost or counted twice. proofs/cents.stet rules
//   those out.
// - An interrupted close comes back to other figures. proofs/reruns.stet rules that out, and
//   closing.tests and shutdown.tests try it.
// - A close never ends. The claim on `closing.advance` keeps later sales from prolonging one,
//   batch_size.tests sees that each batch can be saved, and clock.tests that none waits for a time.
// - A rollforward doesn't balance, differs from a closed month's schedule, changes for a closed
//   month, or forecasts what the closes then don't give. proofs/balances.stet rules those out.
// - A schedule, a report or a preview is refused for its number of contracts. Their routes have no
//   limit on time, and main.tests sees that no route needs memory for every contract.
// - A preview saves its curve, or differs from the upload. It's a read, which can't save, and runs
//   the upload's own code on a copy of the books.
//
// `State.rules` is in state/rules.stet, and proofs/README.md says how the proofs fit together.

import cores
import settings
import system
import server/config
import server/http
import server/saved_state
import ./access
import ./closing { BatchSize, max_batch_size }
import ./contract_routes
import ./curve_routes
import ./month_routes
import ./rollforward_routes
import ./schedule
import ./state { database }

fn add_routes(edit router: http.Router<Text>, batch_size: BatchSize) {
  curve_routes.add_routes(edit router)
  contract_routes.add_routes(edit router)
  month_routes.add_routes(edit router, batch_size)
  schedule.add_routes(edit router)
  rollforward_routes.add_routes(edit router)
  router.health("/healthz", () => true)
}

// `defaults` lets a test run the same server under tighter limits.
fn serve(defaults: http.Config) {
  system.private_file_modes()  // so that this machine's other users can't read what it saves
  host = settings.host("HOST") else "127.0.0.1"
  port = settings.port("PORT") else 8080
  batch_size = settings.int("CLOSE_BATCH", 1, max_batch_size) else 500
  tokens = access.Tokens.from_env()
  http_config = http.Config {
    ..defaults,
    max_body: 65_536,
    logged_params: ["line", "effective", "id", "month"],
  }

  // Check the settings first, since opening the data may upgrade it, and that can't be undone.
  http_config.validate(host)
  with saved_state.Store = database.open() {
    cores.each(config.core_count(port), _ => {
      http.serve(
        host,
        port,
        http_config,
        request => tokens.sign_in(request),
        http.coded_errors,
        router => add_routes(edit router, batch_size),
        store: database.upkeep(),
      )
    })
  }
}

fn main() { serve(http.Config {}) }
