// Clears out the rulings and stars that no longer matter, so that the broker can run for years.
import tasks
import server/rules
import ./state { State, database, newest_to_keep }

const interval = 10m
const batch_size = 1_000  // Bulletins wait while a batch is removed.

pub fn run() {
  loop {
    forget_old_rulings_and_stars() catch e { Log.line("can't remove old rulings: {e}") }
    if tasks.sleep(interval) is not :woke { return }
  }
}

fn forget_old_rulings_and_stars() {
  loop {
    removed = database.change(rules.no_caller(), (state, tx) => {
      claim before State.forget_old_rulings(_, _, _, keep) { keep >= 100_000 }
      claim before State.forget_old_stars(_, _, _, keep) { keep >= 100_000 }

      tx.allow_when_full()
      rulings = state.forget_old_rulings(tx.now, batch_size, newest_to_keep)
      stars = state.forget_old_stars(tx.now, batch_size, newest_to_keep)
      max(rulings, stars)
    })

    if removed < batch_size { return }
  }
}
