// Every word that a client can get after "ERR". Nothing has changed, except perhaps with `down`.
pub type Rejection =
  | command               // There's no such command.
  | args                  // It has the wrong number of arguments.
  | warning               // A warning isn't written as HAZARD.LEVEL.NUMBER.
  | county                // A county's name is malformed, or a star is misplaced.
  | time                  // A time isn't in RFC 3339.
  | unlisted(List<Text>)  // These names aren't in the station file.
  | ending                // The warning doesn't end in the 30 days after the bulletin's issue time.
  | weaker                // An upgrade raises neither level nor danger, or lowers one.
  | subscribed            // A screen can only send PING.
  | token                 // The token isn't a forecaster's.
  | login                 // Only a forecaster who has logged in can publish.
  | future                // It's over a minute ahead, and not a CANCEL dated like its warning.
  | full                  // There's no room in the store, in memory or on the disk.
  | down                  // The store has failed, and the bulletin may or may not have been saved.
  | too_long              // The line is over 64 KB.
  | busy                  // There's no place for another connection.

pub fn Rejection.reply(self) -> Text {
  if self is :unlisted(names) { "ERR unlisted {names.join(",")}" } else { "ERR {@name}" }
}
