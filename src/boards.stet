// A board is what one screen shows: the ending time of each warning in force in its counties.
import ./names { County, Warning }

pub type Board = Map<(County, Warning), Moment>

// What a screen has to be told, to get from one board to another.
pub data Changes { shown: Board, dropped: List<(County, Warning)> }

pub fn Changes.is_empty(self) -> Bool { @shown.is_empty() and @dropped.is_empty() }

// What a screen that had `board` shows for one county and warning, once it has applied the changes.
pub spec fn Changes.applied_to(self, board: Board, key: (County, Warning)) -> Moment? {
  if @dropped.has(key) { none } else { @shown.get(key) else board.get(key) }
}

pub fn changes_between(before: Board, after: Board) -> Changes {
  // **Catching up.** The changes turn one board into exactly the other.
  claim every key: (County, Warning) { result.applied_to(before, key) == after.get(key) }

  // **Only changes.** A screen isn't told what it already knows.
  claim every key: (County, Warning) {
    if result.shown.has(key) or result.dropped.has(key) { before.get(key) != after.get(key) }
  }

  var shown = after
  shown.retain((key, until) => before.get(key) != until)
  Changes { shown, dropped: before.keys().filter(key => not after.has(key)) }
}

test "a new ending time is shown again, and an unchanged one isn't" {
  flood = Warning { hazard: "flood", level: 1, number: 1 }
  soon = Moment.epoch() + 1h
  before: Board =
    Map.of_pairs([(("adams", flood), soon), (("boone", flood), soon), (("clay", flood), soon)])
  after: Board = Map.of_pairs([(("adams", flood), soon), (("boone", flood), soon + 1h)])
  changes = changes_between(before, after)
  expect changes.shown.keys() == [("boone", flood)] and changes.dropped == [("clay", flood)]
  expect changes_between(after, after).is_empty()
}
