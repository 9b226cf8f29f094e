// The saved data: where each warning stands in each county.
import server/saved_state
import server/store
import ./bulletins { Bulletin }
import ./names { County, Warning }

pub data Ruling { issued: Moment, until: Moment }

pub type State { rulings: store.Table<(County, Warning), Ruling> = store.Table() }

pub State is store.Tables

pub const database = saved_state.Database<State>.new()

pub State is saved_state.Stored {
  fn rules(_before: State, _after: State, edit _tx: saved_state.Tx) {}
}

pub fn State.publish(edit self, bulletin: Bulletin) {
  for county in bulletin.counties {
    ruling = Ruling { issued: bulletin.issued, until: bulletin.until }
    @rulings.put((county, bulletin.warning), ruling)
  }
}
