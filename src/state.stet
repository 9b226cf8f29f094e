// The saved data: where each warning stands in each county.
import server/saved_state
import server/store
import ./bulletins { Bulletin }
import ./names { County, Warning }
import ./rulings { Ruling, merge }

pub type State { rulings: store.Table<(County, Warning), Ruling> = store.Table() }

pub State is store.Tables

pub const database = saved_state.Database<State>.new()

pub State is saved_state.Stored {
  fn rules(_before: State, _after: State, edit _tx: saved_state.Tx) {}
}

pub fn State.publish(edit self, bulletin: Bulletin) {
  // Each ruling that the bulletin makes is weighed against the one that stood.
  claim every county: County, warning: Warning {
    @ruling(county, warning)
      == hear((old self).ruling(county, warning), bulletin.says(county, warning))
  }

  // **Other counties.** A bulletin changes nothing in a county that it doesn't name.
  claim every county: County, warning: Warning {
    if not bulletin.counties.has(county) {
      @ruling(county, warning) == (old self).ruling(county, warning)
    }
  }

  // **Late bulletins.** What has been canceled or upgraded stays so, unless this bulletin is newer.
  claim every county: County, warning: Warning {
    if (old self).ruling(county, warning) is some(ended)
        and ended.verdict is not :until(_)
        and bulletin.issued <= ended.issued {
      @ruling(county, warning) is some(ruling) and ruling.verdict is not :until(_)
    }
  }

  // **Upgrades.** Each county gets the stronger warning, unless a newer bulletin has ruled on that.
  claim if bulletin.action is :upgrade(stronger, until) {
    every county in bulletin.counties {
      @ruling(county, stronger)?.verdict == :until(until)
        or ((old self).ruling(county, stronger) is some(newer) and newer.issued >= bulletin.issued)
    }
  }

  for (warning, ruling) in bulletin.rulings() { @record(warning, ruling, bulletin.counties) }
}

fn State.record(edit self, warning: Warning, ruling: Ruling, counties: [County]) {
  claim every county: County, other: Warning {
    @ruling(county, other) == hear(
      (old self).ruling(county, other),
      if other == warning and counties.has(county) { ruling } else { none },
    )
  }

  for county in counties {
    @rulings.put((county, warning), merge(@rulings.get((county, warning)), ruling))
  }
}

spec fn State.ruling(self, county: County, warning: Warning) -> Ruling? {
  @rulings.row((county, warning))
}

spec fn hear(standing: Ruling?, arriving: Ruling?) -> Ruling? {
  if arriving is some(ruling) { merge(standing, ruling) } else { standing }
}
