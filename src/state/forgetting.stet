// Removing the rulings and stars that are too old to matter.
part of state

// Forgetting can't be undone, and it goes by a clock that may be wrong. So this many of the newest
// rulings are kept, and as many stars, however old they seem.
pub const newest_to_keep = 100_000

// Removes up to `limit` of the rulings that are too old to matter, oldest first, and returns how
// many.
pub fn State.forget_old_rulings(edit self, now: Moment, limit: Size, keep: Size) -> Size {
  // **A wrong clock.** Whatever the time, nothing is forgotten until there are too many to keep.
  claim @rulings.size() >= min(keep, old @rulings.size())
  claim every county: County, warning: Warning {
    @ruling(county, warning) == (old self).ruling(county, warning) or old @rulings.size() > keep
  }

  claim identical(@stars, old @stars)
  claim every key: (County, Warning) {
    @rulings.get(key) == (old @rulings).get(key)
      or (@rulings.get(key) is none
        and (old @rulings).get(key) is some(removed)
        and removed.can_be_forgotten(now))
  }

  excess = @rulings.size() - keep
  if excess <= 0 { return 0 }
  oldest = @rulings.all_by(it => it.issued).limit(min(limit, excess)).to_list()
  outdated = oldest.filter(((_, ruling)) => ruling.can_be_forgotten(now))
  for (key, _) in outdated { @rulings.remove(key) }

  outdated.size
}

// The same for stars.
pub fn State.forget_old_stars(edit self, now: Moment, limit: Size, keep: Size) -> Size {
  claim @stars.size() >= min(keep, old @stars.size())
  claim identical(@rulings, old @rulings)
  claim every warning: Warning {
    @stars.get(warning) == (old @stars).get(warning)
      or (old @stars.size() > keep
        and @stars.get(warning) is none
        and (old @stars).get(warning) is some(issued)
        and cancellation(issued).can_be_forgotten(now))
  }

  excess = @stars.size() - keep
  if excess <= 0 { return 0 }
  oldest = @stars.all_by(it => it.issued).limit(min(limit, excess)).to_list()
  outdated = oldest.filter(((_, issued)) => cancellation(issued).can_be_forgotten(now))
  for (warning, _) in outdated { @stars.remove(warning) }

  outdated.size
}
