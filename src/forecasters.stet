// Who may publish, and how a bulletin is saved.
import error
import net
import server/auth_throttle
import server/config
import server/rules
import server/saved_state
import ./acceptance
import ./bulletins { Bulletin }
import ./rejection { Rejection }
import ./state { database, ruling_limit }

// The status of the store's own error when memory or the disk is full.
const insufficient_storage = 507

// Only `log_in` can make one of these.
pub type Forecaster { pub readonly name: Text }

pub fn log_in(socket: net.Conn, token: Str, tokens: config.Tokens) -> Forecaster? {
  // A right token is always accepted, and no other.
  claim (result is not none) == (auth_throttle.verify_token_text returned :valid(_))

  match auth_throttle.verify_token_text(socket, token, tokens) {
    :valid(name) => Forecaster { name }
    :invalid | :try_later => none
  }
}

// Returns the reply, once the bulletin is on disk.
pub fn Forecaster.publish(self, bulletin: Bulletin) -> Text {
  // **OK means saved.** The whole bulletin is one change, and the store has confirmed it.
  claim saved_state.Database.change.calls.size == 1
  claim if result.starts_with("OK") { saved_state.Database.change returned _ }

  database.change(rules.no_caller(), (state, _) => {
    // The change is to accept this bulletin at the present time, and it fails just when that does.
    claim acceptance.accept.calls.size == 1 and succeeds == (acceptance.accept returned _)
    claim before acceptance.accept(_, offered, at) {
      offered == bulletin and last Clock.now returned at
    }

    // The change's own time won't do, since it doesn't follow a small step back as screens do.
    acceptance.accept(edit state, bulletin, Clock.now())
  }) catch e {
    rejection: Rejection = match e {
      Rejection(:full) => {
        limit = ruling_limit(bulletin)
        Log.line("can't save a bulletin from {@name}: the store is full, at {limit} pairs")
        :full
      }
      Rejection(other) => other
      error.Error(failure) => {
        Log.line("can't save a bulletin from {@name}: {failure}")
        if failure.status == insufficient_storage { :full } else { :down }
      }
    }

    rejection.reply()
  }
}
