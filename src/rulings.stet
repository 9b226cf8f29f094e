// A ruling is what one bulletin says about one warning in one county. The broker keeps only the
// newest, so it comes to the same answer in whatever order the bulletins arrive. Each one that's
// kept is what README.md and the log call a "pair".

// The furthest ahead that one bulletin can put a warning's end. Without a limit, a cancellation
// would have to be remembered for ever.
pub const max_duration = 24h * 30

pub type Verdict = until(Moment) | canceled | upgraded

pub data Ruling { issued: Moment, verdict: Verdict }
  where if verdict is :until(end) { end <= issued + max_duration } else { true }

// Returns the ending time if the warning is in force, and otherwise none.
pub fn Ruling.in_force_until(self, now: Moment) -> Moment? {
  claim (result is not none) == (@verdict is :until(end) and now < end)
  claim if result is some(end) { @verdict == :until(end) }

  if @verdict is :until(end) and now < end { end } else { none }
}

pub fn Ruling.can_be_forgotten(self, now: Moment) -> Bool { @issued + max_duration <= now }

// Neither a forgotten ruling, nor any late one that it would have overruled, is in force again.
pub proof fn forgetting_revives_nothing(
  forgotten: Ruling,
  late: Ruling,
  now: Moment,
  later: Moment,
) {
  require forgotten.can_be_forgotten(now), late.issued <= forgotten.issued, now <= later

  claim forgotten.in_force_until(later) is none and late.in_force_until(later) is none
}

// Ties are broken by what the rulings say, since the order of arrival mustn't matter.
pub fn Ruling.outranks(self, other: Ruling) -> Bool {
  claim if @issued != other.issued { result == (@issued > other.issued) }
  claim if @issued == other.issued {
    result == match @verdict {
      :until(end) => other.verdict is :until(other_end) and end > other_end
      :canceled => other.verdict is :until(_)
      :upgraded => other.verdict is not :upgraded
    }
  }

  if @issued != other.issued { return @issued > other.issued }
  match (@verdict, other.verdict) {
    (:until(end), :until(other_end)) => end > other_end
    (_, :until(_)) | (:upgraded, :canceled) => true
    else => false
  }
}

// Returns the ruling that stands once `arriving` has been heard.
pub fn merge(standing: Ruling?, arriving: Ruling) -> Ruling {
  claim match standing {
    some(earlier) if earlier.issued > arriving.issued => result == earlier
    some(earlier) if earlier.issued == arriving.issued => result == earlier or result == arriving
    else => result == arriving
  }

  if standing is some(earlier) and not arriving.outranks(earlier) { earlier } else { arriving }
}

pub proof fn order_and_repeats_make_no_difference(standing: Ruling?, a: Ruling, b: Ruling) {
  claim merge(merge(standing, a), b) == merge(merge(standing, b), a)
  claim merge(merge(standing, a), a) == merge(standing, a)
}

test "at the same instant, an ending beats an extension, and a later ending time an earlier one" {
  issued = Moment.epoch()
  short = Ruling { issued, verdict: :until(issued + 1h) }
  long = Ruling { issued, verdict: :until(issued + 2h) }
  canceled = Ruling { issued, verdict: :canceled }
  expect merge(short, long) == long and merge(long, short) == long
  expect merge(canceled, long) == canceled and merge(long, canceled) == canceled
}
