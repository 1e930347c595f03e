// Books that an earlier build left in the middle of a close.
import system { FakeDisk }
import tasks
import time { Date, YearMonth }
import server/rules
import server/saved_state
import server/store
import ./closing
import ./contract { Contract }
import ./curve { Curve }
import ./earning { Sale }
import ./samples { curve_of, date, month_of }
import ./state { Close, ContractIndexes, Turn, database, turn_of }

with Fs, Disk, FileInfo, FileControl = FakeDisk.new()

// That build saved the time at which the next batch was to run.
data TimedProgress { last_turn: Turn?, resume_at: Moment }
data TimedClose { progress: TimedProgress?, contracts: Int, earned: Int, refunded: Int }

type OldBooks {
  curves: store.Table<(Text, Date), Curve> = store.Table(),
  contracts: store.Table<Text, Contract, store.InMemory, ContractIndexes> = store.Table(),
  closes: store.Table<YearMonth, TimedClose> = store.Table(),
}

OldBooks is store.Tables

OldBooks is saved_state.Stored {
  fn rules(_before: OldBooks, _after: OldBooks, edit _tx: saved_state.Tx) {}
}

const old_database = saved_state.Database<OldBooks>.new()

// The close has posted the first of three contracts.
fn save_half_a_close(month: YearMonth, resume_at: Moment) {
  sale = Sale { price: 1000, sold_on: date("2026-01-01"), curve: curve_of([250_000, 1_000_000]) }
  with saved_state.Store = old_database.open() {
    old_database.change(rules.no_caller(), (books, _) => {
      var contract = Contract("fans", sale, sale.sold_on, month)
      books.curves.put(("fans", sale.sold_on), sale.curve)
      for id in ["F-2", "F-3"] { books.contracts.put(id, contract) }
      earned = contract.post(month, [])
      books.contracts.put("F-1", contract)
      progress = TimedProgress { last_turn: turn_of("F-1", contract), resume_at }
      books.closes.put(month, TimedClose { progress, contracts: 1, earned, refunded: 0 })
    })
  }
}

test "a close that was stored half done goes on at once, whenever it was to resume" {
  january = month_of("2026-01")
  save_half_a_close(january, resume_at: Clock.now() + 8h)
  with saved_state.Store = database.open() {
    tasks.limit_waits(1s, () => closing.run(1))
    expect database.state().closes.get(january)
      == Close { progress: none, contracts: 3, earned: 750 }
  }
}
