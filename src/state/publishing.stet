// How a bulletin changes the saved rulings and stars.
part of state

// The claims here are of three kinds: one that defines publishing, the rules that users rely on,
// and one that another proof needs.
pub fn State.publish(edit self, bulletin: Bulletin) {
  // THE DEFINITION. Each ruling that the bulletin makes is weighed against the one that stood.
  claim every county: County, warning: Warning {
    @ruling(county, warning)
      == hear((old self).ruling(county, warning), bulletin.says(county, warning))
  }

  // USERS' RULES. These follow from the definition. They're worded without `hear` or `merge`, so a
  // mistake in either would show.

  // **Taking effect.** A bulletin decides wherever it's the newest, so a cancellation does cancel.
  claim every county: County, warning: Warning {
    if bulletin.says(county, warning) is some(ruling) {
      @ruling(county, warning) == ruling
        or ((old self).ruling(county, warning) is some(newer) and newer.issued >= bulletin.issued)
    }
  }

  // **Other warnings.** No warning is touched unless the bulletin names it.
  claim every county: County, warning: Warning {
    @ruling(county, warning) == (old self).ruling(county, warning)
      or warning == bulletin.warning
      or (bulletin.action is :upgrade(stronger, _) and warning == stronger)
  }

  // **Other counties.** A bulletin changes nothing in a county that it doesn't name.
  claim every county: County, warning: Warning {
    if not bulletin.area.has(county) {
      @ruling(county, warning) == (old self).ruling(county, warning)
    }
  }

  // **Late bulletins.** Nothing that a newer bulletin ruled is changed, such as an early ending.
  claim every county: County, warning: Warning {
    if (old self).ruling(county, warning) is some(newer) and newer.issued > bulletin.issued {
      @ruling(county, warning) == newer
    }
  }

  // **Ties.** What has been canceled or upgraded stays so even in a tie.
  claim every county: County, warning: Warning {
    if (old self).ruling(county, warning) is some(ended)
        and ended.verdict is not :until(_)
        and bulletin.issued <= ended.issued {
      @ruling(county, warning) is some(ruling) and ruling.verdict is not :until(_)
    }
  }

  // **Upgrades.** Each county gets the stronger warning, unless a newer bulletin has ruled on that.
  claim if bulletin.action is :upgrade(stronger, until) {
    every county: County {
      not bulletin.area.has(county)
        or @ruling(county, stronger)?.verdict == :until(until)
        or ((old self).ruling(county, stronger) is some(newer) and newer.issued >= bulletin.issued)
    }
  }

  // **Stars.** The warning is left on air nowhere, unless a newer bulletin put it there, and every
  // other warning is as it was.
  claim if bulletin.area is :everywhere {
    every county: County, warning: Warning {
      if warning == bulletin.warning {
        @ruling(county, warning) is some(ruling)
          and ruling.issued >= bulletin.issued
          and (ruling.verdict is not :until(_) or ruling.issued > bulletin.issued)
      } else {
        @ruling(county, warning) == (old self).ruling(county, warning)
      }
    }
  }

  // FOR THE PROOF OF `State.rules`. No row is lost, or goes back to an older ruling.
  claim every key: (County, Warning) {
    if (old @rulings).get(key) is some(earlier) {
      @rulings.get(key) is some(later) and not earlier.outranks(later)
    }
  }

  match bulletin.area {
    :counties(counties) => {
      for (warning, ruling) in bulletin.rulings() { @record(warning, ruling, counties) }
    }
    :everywhere => @cancel_everywhere(bulletin.warning, bulletin.issued)
  }
}

fn State.cancel_everywhere(edit self, warning: Warning, issued: Moment) {
  claim every county: County, other: Warning {
    @ruling(county, other) == hear(
      (old self).ruling(county, other),
      if other == warning { cancellation(issued) } else { none },
    )
  }

  // This includes where it seems to be over, since the clock may yet be set back.
  @record(warning, cancellation(issued), @counties_of(warning))
  if @stars.get(warning) is some(latest) and latest >= issued { return }
  @stars.put(warning, issued)
}

fn State.record(edit self, warning: Warning, ruling: Ruling, counties: [County]) {
  claim every county: County, other: Warning {
    @ruling(county, other) == hear(
      (old self).ruling(county, other),
      if other == warning and counties.has(county) { ruling } else { none },
    )
  }

  claim identical(@stars, old @stars)

  // A row is only added or replaced where the ruling changes.
  claim every key: (County, Warning) {
    @rulings.get(key)
      == if @ruling(key.0, key.1) == (old self).ruling(key.0, key.1) {
        (old @rulings).get(key)
      } else {
        ruling
      }
  }

  // Even writing a row as it was would make its county's screens work out their boards again.
  for county in counties {
    if @ruling(county, warning) is some(standing) and not ruling.outranks(standing) { continue }
    @rulings.put((county, warning), ruling)
  }
}

// What stands once a bulletin has had its say, which may be nothing.
spec fn hear(standing: Ruling?, arriving: Ruling?) -> Ruling? {
  if arriving is some(ruling) { merge(standing, ruling) } else { standing }
}

// **Any order.** By the definition of publishing, two bulletins leave the same result either way.
// Nothing calls this.
pub proof fn arrival_order_makes_no_difference(
  standing: Ruling?,
  a: Bulletin,
  b: Bulletin,
  county: County,
  warning: Warning,
) {
  spec a_says = a.says(county, warning)
  spec b_says = b.says(county, warning)
  claim hear(hear(standing, a_says), b_says) == hear(hear(standing, b_says), a_says)
}
