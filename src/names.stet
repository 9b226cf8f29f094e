// The names of counties and warnings. Clients may write them in any case, and they're kept in lower
// case, so that a screen can't miss a warning over a capital letter.

pub type Name = Text where 1 <= it.size <= 40 and it.bytes.all(byte => is_name_byte(byte))
pub type County = Name

fn is_name_byte(byte: u8) -> Bool { byte is 'a'..='z' | '0'..='9' | '_' | '-' | '\'' }

// A level is a position in this list, so a higher one is stronger. The positions are saved.
const level_names: [Str; 4] = ["advisory", "watch", "warning", "emergency"]

pub type Level = Int where 0 <= it < 4

pub fn level_name(level: Level) -> Str { level_names[level] }

// This is written as `tornado.warning.12`. It includes the hazard and the level, so every bulletin
// makes sense by itself, even one that arrives before the start of its warning.
pub data Warning { hazard: Name, level: Level, number: Int }

pub Warning is Ordered

pub fn Warning.id(self) -> Text { "{@hazard}.{level_name(@level)}.{@number}" }

pub fn parse_name(word: Str) -> Name? { Name.of(word.lower_ascii()) }

pub fn parse_warning(word: Str) -> Warning? {
  [hazard, level, number] = word.split('.').list() else return none
  Warning {
    hazard: try parse_name(hazard),
    level: try level_names.find_where(name => name.equals_no_case_ascii(level)),
    number: try number.parse_digits(10),
  }
}

expect parse_name("O'Brien") == "o'brien"
expect parse_name(each("", "a b", "a,b", "a|b", "é", "x".repeat(41))) is none
expect parse_warning("Flash_Flood.WATCH.007")?.id() == "flash_flood.watch.7"
expect parse_warning(each("flood.watch", "flood.alarm.1", ".watch.1", "flood.watch.-1")) is none
