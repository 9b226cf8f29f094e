// The SHOW and DROP lines that tell a screen what has changed.
import time
import ./boards { Board, Changes }
import ./names { County, Warning }
import ./state { State }

pub type Reason = canceled | upgraded | expired

pub type Line =
  | show(key: (County, Warning), until: Moment)
  | drop(key: (County, Warning), reason: Reason)

// `state` is the one in which the changes were found.
pub fn lines_for(changes: Changes, state: State) -> List<Line> {
  // **Every change, and nothing else.**
  claim every key, until in changes.shown { result.has(:show(key, until)) }
  claim every key in changes.dropped { result.has(:drop(key, why_dropped(state, key))) }
  claim every line in result {
    match line {
      :show(key, until) => changes.shown.get(key) == until
      :drop(key, reason) => changes.dropped.has(key) and reason == why_dropped(state, key)
    }
  }

  // **Every SHOW comes before any DROP.**
  claim every j in 0..result.size {
    every i in 0..j { not (result[i] is :drop(_, _) and result[j] is :show(_, _)) }
  }

  var lines = changes.shown.keys().sorted().map(key => Line.show(key, changes.shown[key]))
  lines.append(changes.dropped.sorted().map(key => Line.drop(key, why_dropped(state, key))))
  lines
}

// **No gap.** By the time that a screen is told to drop anything, it has every warning that it
// should. So an upgrade leaves no gap, even on a screen that draws each line at once.
pub proof fn nothing_is_dropped_before_its_replacement_is_shown(
  before: Board,
  after: Board,
  state: State,
) {
  spec lines = lines_for(boards.changes_between(before, after), state)
  claim every at in 0..lines.size {
    if lines[at] is :drop(dropped, _) {
      not after.has(dropped) and every key, until in after {
        before.get(key) == until or lines[..at].has(:show(key, until))
      }
    }
  }
}

fn why_dropped(state: State, key: (County, Warning)) -> Reason {
  spec verdict = state.ruling(key.0, key.1)?.verdict
  claim (result is :canceled) == (verdict is some(:canceled))
  claim (result is :upgraded) == (verdict is some(:upgraded))

  match state.ruling(key.0, key.1)?.verdict {
    some(:canceled) => :canceled
    some(:upgraded) => :upgraded
    some(:until(_)) | none => :expired
  }
}

pub fn Line.add_to(self, edit text: Text) {
  match self {
    :show((county, warning), until) =>
      text.add("SHOW {county} {warning.id()} {time.format(until).replace(".000Z", "Z")}\n")
    :drop((county, warning), reason) => text.add("DROP {county} {warning.id()} {reason.name}\n")
  }
}
