// Values that the tests share.
import time
import ./station { Station }
import ./station_file

// A station file, which has ten lines.
pub const file = """
  # Most dangerous first
  HAZARD tornado
  HAZARD severe_thunderstorm
  HAZARD flood
  COUNTY adams ADAMS
  COUNTY boone BOONE
  COUNTY st_louis ST. LOUIS
  COUNTY dona_ana DOÑA ANA
  CHANNEL north America/Chicago adams,boone,st_louis
  CHANNEL west America/Denver dona_ana,boone
  """

pub fn station(text: Str = file) -> Station {
  station_file.parse(text) catch _ { panic("not a station file") }
}

pub fn moment(text: Str) -> Moment { time.parse(text) else panic("not a time") }
