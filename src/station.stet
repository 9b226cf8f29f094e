// What the station file lists. It's fixed at the start and never saved, so editing the file can't
// change a saved warning.
import zone { Zone }
import ./names { County, Name }
import ./rejection { Rejection }

// These are listed most dangerous first.
pub type Hazards = List<Name>

// A lower rank is more dangerous. Hazards that aren't listed all share the last.
pub fn rank(hazards: Hazards, hazard: Name) -> Int { hazards.find(hazard) else hazards.size }

pub spec fn is_listed_before(hazards: Hazards, first: Name, second: Name) -> Bool {
  hazards.find(first) is some(i) and hazards.find(second) is some(j) and i < j
}

pub data Station { hazards: Hazards, on_air_names: Map<County, Text>, channels: Map<Name, Channel> }

// All that a channel's screen needs. `on_air_names` has just the counties that it covers.
pub data Channel { zone: Zone, hazards: Hazards, on_air_names: Map<County, Text> }

pub fn Station.refuse_unlisted(self, hazards: [Name], counties: [County]) {
  claim succeeds
    == (hazards.all(hazard => @hazards.has(hazard))
      and counties.all(county => @on_air_names.has(county)))

  unlisted = @unlisted(hazards, counties)
  if not unlisted.is_empty() { fail Rejection.unlisted(unlisted) }
}

fn Station.unlisted(self, hazards: [Name], counties: [County]) -> List<Name> {
  // **Typos.** The client is told every name that isn't listed and no other, once and in order.
  claim every name: Name {
    result.has(name)
      == ((hazards.has(name) and not @hazards.has(name))
        or (counties.has(name) and not @on_air_names.has(name)))
  }

  claim result.strictly_sorted((a, b) => a < b)

  var unlisted = hazards.filter(hazard => not @hazards.has(hazard))
  unlisted.append(counties.filter(county => not @on_air_names.has(county)))
  unlisted.sort()
  unlisted.dedup()
  unlisted
}
