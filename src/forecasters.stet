// Who may publish, and how a bulletin is saved.
import error
import net
import server/auth_throttle
import server/config
import server/rules
import ./bulletins { Bulletin }
import ./receipts
import ./rejection { Rejection }
import ./state { database }

// Only `log_in` can make one of these.
pub type Forecaster { name: Text }

pub fn log_in(socket: net.Conn, token: Str, tokens: config.Tokens) -> Forecaster? {
  match auth_throttle.verify_token_text(socket, token, tokens) {
    :valid(name) => Forecaster { name }
    :invalid | :try_later => none
  }
}

// Returns the reply, once the bulletin is on disk.
pub fn Forecaster.publish(self, bulletin: Bulletin) -> Text {
  database.change(rules.no_caller(), (state, tx) => {
    if bulletin.is_from_future(tx.now) { fail Rejection.future }
    reply = receipts.receipt(state, bulletin, tx.now)
    state.publish(bulletin)
    reply
  }) catch e {
    match e {
      Rejection(reason) => "ERR {reason.name}"
      error.Error(failure) => {
        Log.line("can't save a bulletin from {@name}: {failure}")
        if failure.status == 507 { "ERR full" } else { "ERR down" }
      }
    }
  }
}
