// A guest is any client that isn't there to publish. Guests can't have every connection, or no
// warning could go out while they stayed.

const places_for_forecasters = 16

pub shared port Guests = Headcount { admit, leave }

pub type Headcount { guests: Int = 0 }

pub fn Headcount.new() -> Headcount { Headcount {} }

// However a connection ends, dropping its Pass frees the place.
pub unique type Pass {} cleanup Guests.leave()

// `places` is how many connections the broker can hold. A very small one keeps back half.
pub fn Headcount.admit(edit self, places: Int) -> Pass? {
  if @guests >= places - min(places_for_forecasters, places / 2) { return none }
  @guests += 1
  Pass {}
}

pub fn Headcount.leave(edit self) { @guests -= 1 }
