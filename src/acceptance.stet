// Whether a bulletin is accepted, given the time and what's saved. The faults that it can have by
// itself have already been refused, by `Bulletin.new`.
import ./bulletins { Bulletin }
import ./names { County }
import ./receipts
import ./rejection { Rejection }
import ./state { State, ruling_limit }

// How far ahead of the broker's clock a forecaster's may be.
const max_clock_skew = 1m

// Publishes the bulletin and returns its reply, or fails with `future` or `full`. After a failure,
// `state` has to be thrown away, as the store does with a change that fails.
pub fn accept(edit state: State, bulletin: Bulletin, now: Moment) -> Text {
  // **Refusals.** A bulletin is only refused for its date, or for adding rulings past its limit.
  claim succeeds
    == (not is_from_future(old state, bulletin, now)
      and (state.ruling_count() <= old state.ruling_count()
        or state.ruling_count() <= if bulletin.action is :cancel { 260_000 } else { 250_000 }))

  // This bulletin is published, and no other.
  claim if succeeds {
    any State.publish(_, published) returned _ { published == bulletin }
  }

  claim before State.publish(_, published) { published == bulletin }

  // The reply is about this bulletin at this time, and is worked out beforehand.
  claim before receipts.receipt(_, described, at) {
    State.publish never called and described == bulletin and at == now
  }

  if is_from_future(state, bulletin, now) { fail Rejection.future }
  reply = receipts.receipt(state, bulletin, now)

  // Only publishing knows which rulings are new, so they're counted afterwards.
  count_before = state.ruling_count()
  state.publish(bulletin)
  has_grown = state.ruling_count() > count_before
  if has_grown and state.ruling_count() > ruling_limit(bulletin) { fail Rejection.full }

  reply
}

// A bulletin that was dated next year would overrule every one that's dated now. But a warning from
// a fast clock can only be ended by a CANCEL that's dated like it, so that one is let through.
fn is_from_future(state: State, bulletin: Bulletin, now: Moment) -> Bool {
  claim result
    == (bulletin.issued > now + 1m
      and not (bulletin.action is :cancel and state.is_dated_like_its_warning(bulletin)))

  if bulletin.issued <= now + max_clock_skew { return false }
  not (bulletin.action is :cancel and state.is_dated_like_its_warning(bulletin))
}

// **No warning is stuck.** Whatever the clock says, a CANCEL that's dated like the bulletin that
// put a warning in force isn't refused as `future`, and ends it. Nothing calls this.
pub fn a_warning_can_always_be_canceled(
  edit state: State,
  cancel: Bulletin,
  county: County,
  now: Moment,
) -> ProofOnly<Bool> {
  claim result

  if cancel.action is not :cancel
      or (cancel.area is :counties(named) and named != [county])
      or state.ruling(county, cancel.warning)?.in_force_until(now) is none
      or state.ruling(county, cancel.warning)?.issued != cancel.issued {
    return proof_only(true)
  }

  is_refused = is_from_future(state, cancel, now)
  state.publish(cancel)
  proof_only(not is_refused and state.in_force_until(county, cancel.warning, now) is none)
}
