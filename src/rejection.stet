// Why a request was refused. The client gets "ERR" and the case's name, and nothing has changed.
pub type Rejection =
  | command               // There's no such command.
  | args                  // It has the wrong number of arguments.
  | warning               // A warning isn't written as HAZARD.LEVEL.NUMBER.
  | county                // A county's name is malformed, or a star is misplaced.
  | time                  // A time isn't in RFC 3339.
  | unlisted(List<Text>)  // These names aren't in the station file.
  | ending                // The warning doesn't end in the 30 days after the bulletin's issue time.
  | weaker                // An upgrade raises neither level nor danger, or lowers one.
  | subscribed            // A screen can only send PING.
  | token                 // The token isn't a forecaster's.
  | login                 // Only a forecaster who has logged in can publish.
  | future                // The bulletin's issue time is over a minute ahead.

pub fn Rejection.reply(self) -> Text {
  if self is :unlisted(names) { "ERR unlisted {names.join(",")}" } else { "ERR {@name}" }
}
