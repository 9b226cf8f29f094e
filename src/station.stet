// What the station file lists. It's fixed at the start and never saved, so editing the file can't
// change a saved warning.
import zone { Zone }
import ./names { County, Name }

// These are listed most dangerous first.
pub type Hazards = List<Name>

pub data Station {
  hazards: Hazards = [],
  on_air_names: Map<County, Text> = Map(),
  channels: Map<Name, Channel> = Map(),
}

// All that a channel's screen needs. `on_air_names` has just the counties that it covers.
pub data Channel { zone: Zone, hazards: Hazards, on_air_names: Map<County, Text> }
