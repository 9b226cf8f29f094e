// Clears out the rulings that no longer matter, so that the broker can run for years.
import tasks
import server/rules
import ./state { database }

const interval = 10m
const batch_size = 1_000  // Bulletins wait while a batch is removed.

pub fn run() {
  loop {
    forget_old_rulings() catch e { Log.line("can't remove old rulings: {e}") }
    if tasks.sleep(interval) is not :woke { return }
  }
}

fn forget_old_rulings() {
  loop {
    removed = database.change(rules.no_caller(), (state, tx) => {
      tx.allow_when_full()
      state.forget_old_rulings(tx.now, batch_size)
    })

    if removed < batch_size { return }
  }
}
