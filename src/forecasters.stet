// Who may publish, and how a bulletin is saved.
import error
import net
import server/auth_throttle
import server/config
import server/rules
import server/saved_state
import ./bulletins { Bulletin }
import ./receipts
import ./rejection { Rejection }
import ./state { State, database, max_rulings }

// Only `log_in` can make one of these.
pub type Forecaster { pub readonly name: Text }

pub fn log_in(socket: net.Conn, token: Str, tokens: config.Tokens) -> Forecaster? {
  // A right token is always accepted, and no other.
  claim (result is not none) == (auth_throttle.verify_token_text returned :valid(_))

  match auth_throttle.verify_token_text(socket, token, tokens) {
    :valid(name) => Forecaster { name }
    :invalid | :try_later => none
  }
}

// Returns the reply, once the bulletin is on disk.
pub fn Forecaster.publish(self, bulletin: Bulletin) -> Text {
  // **OK means saved.** The whole bulletin is one change, and the store has confirmed it.
  claim saved_state.Database.change.calls.size == 1
  claim if result.starts_with("OK") { saved_state.Database.change returned _ }

  database.change(rules.no_caller(), (state, _) => {
    claim if succeeds {
      any State.publish(_, published) returned _ { published == bulletin }
    }

    claim before State.publish(_, published) { published == bulletin }

    // The reply is about this bulletin, at the present time, and is worked out beforehand.
    claim before receipts.receipt(_, described, at) {
      State.publish never called and described == bulletin and last Clock.now returned at
    }

    // A bulletin is only refused here if it's too early, or if it needs room that's kept for
    // cancellations. The table has its own limit for those.
    claim last Clock.now returned now
      and succeeds
        == (not (old state).is_too_early(bulletin, now)
          and (bulletin.action is :cancel
            or state.ruling_count() <= old state.ruling_count()
            or state.ruling_count() <= 250_000))

    // The change's own time won't do, since it doesn't follow a small step back as screens do.
    now = Clock.now()
    if state.is_too_early(bulletin, now) { fail Rejection.future }
    reply = receipts.receipt(state, bulletin, now)
    room = max(max_rulings, state.ruling_count())
    state.publish(bulletin)
    if bulletin.action is not :cancel and state.ruling_count() > room {
      fail error.new(507, "the store is full, at {max_rulings} pairs")
    }

    reply
  }) catch e {
    match e {
      Rejection(reason) => reason.reply()
      error.Error(failure) => {
        Log.line("can't save a bulletin from {@name}: {failure}")
        if failure.status == 507 { "ERR full" } else { "ERR down" }
      }
    }
  }
}
