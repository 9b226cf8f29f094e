# An example station file. README.md shows how to run the broker with it.

# Most dangerous first
HAZARD tornado
HAZARD severe_thunderstorm
HAZARD flood

# The name in bulletins, and then the name on air
COUNTY adams ADAMS
COUNTY boone BOONE
COUNTY clay CLAY
COUNTY st_louis ST. LOUIS
COUNTY dona_ana DOÑA ANA

# The name, the time zone and the counties
CHANNEL north America/Chicago adams,boone,st_louis
CHANNEL west America/Denver dona_ana,boone
