// A batch is saved in one change, and a close is stuck if the store refuses that for its size.
import system { FakeDisk }
import server/rules
import server/saved_state
import server/store
import ./closing { max_batch_size }
import ./contract { Contract }
import ./curve { million }
import ./curve_routes { max_curve_months }
import ./earning { Sale }
import ./samples { curve_of, date, month_of }
import ./state { ContractIndexes }

with Fs, Disk, FileInfo, FileControl = FakeDisk.new()

// The server's table of contracts, without the rules that would make it take a hundred years of
// closes to fill.
type Shelf {
  contracts: store.Table<Text, Contract, store.InMemory, ContractIndexes> = store.Table(),
}

Shelf is store.Tables

Shelf is saved_state.Stored {
  fn rules(_before: Shelf, _after: Shelf, edit _tx: saved_state.Tx) {}
}

const shelf = saved_state.Database<Shelf>.new()

// It has the longest name and curve and the highest price, has earned in every month that it can,
// and is then canceled.
fn largest_contract() -> Contract {
  curve = curve_of(List.filled_by(max_curve_months, age => (age + 1) * million / max_curve_months))
  sale = Sale { price: 10_000_000_000, sold_on: date("1920-01-15"), curve }
  first = month_of("1920-01")
  last = first.plus_months(max_curve_months + 1) else panic("that's a month")
  var contract = Contract("l".repeat(100), sale, sale.sold_on, first)
  contract.cancel(last.first_day(), last)
  for month in first.through(last) { _ = contract.post(month, []) }
  contract
}

test "the largest batch of the largest contracts can be saved" {
  set_time_limit(120s)
  contract = largest_contract()
  with saved_state.Store = shelf.open() {
    shelf.change(rules.no_caller(), (saved, _) => {
      for number in 0..max_batch_size { saved.contracts.put(number.zero_pad(100), contract) }
    })

    expect shelf.state().contracts.size() == max_batch_size
  }
}
