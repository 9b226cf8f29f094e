// Compares the broker with a plain model, from the lines that forecasters send to the lines that
// screens read. The model keeps every bulletin, and replays them in the order they were issued.
import ./protocol

type Place = adams | boone | clay
type Weak = watch | other_watch
type Hour = Int where 0 <= it <= 4
type Kind = start(Weak) | extend(Weak) | cancel(Weak) | upgrade(Weak) | cancel_strong
data Sent { kind: Kind, issued: Hour, lasts: Hour, place: Place, other_place: Place }
type Step = send(Sent) | set_clock(Hour) | let_screen_read

// A screen's picture is the ending time of each "county warning".
type Picture = Map<Text, Text>

const strong = "tornado.warning.1"

table id_of(weak: Weak) -> Str {
  :watch       => "storm.watch.1"
  :other_watch => "storm.watch.2"
}

fn at(hour: Int) -> Text { "2027-01-09T{hour.zero_pad(2)}:00:00Z" }

fn Sent.until(self) -> Text { at(@issued + @lasts + 1) }

fn Sent.line(self) -> Text {
  issued = at(@issued)
  places = "{@place.name},{@other_place.name}"
  match @kind {
    :start(weak) => "START {id_of(weak)} {issued} {@until()} {places}"
    :extend(weak) => "EXTEND {id_of(weak)} {issued} {@until()} {places}"
    :cancel(weak) => "CANCEL {id_of(weak)} {issued} {places}"
    :upgrade(weak) => "UPGRADE {id_of(weak)} {strong} {issued} {@until()} {places}"
    :cancel_strong => "CANCEL {strong} {issued} {places}"
  }
}

// The picture for a screen that covers Adams and Boone.
fn expected_picture(history: [Sent], now: Hour) -> Picture {
  var picture = Picture()
  for hour in 0..=4 {
    var ended = List<Text>()
    for sent in history.filter(sent => sent.issued == hour).sorted_by(sent => sent.lasts) {
      for place in [sent.place.name, sent.other_place.name] {
        match sent.kind {
          :start(weak) | :extend(weak) => picture["{place} {id_of(weak)}"] = sent.until()
          :cancel(weak) => ended.push("{place} {id_of(weak)}")
          :cancel_strong => ended.push("{place} {strong}")
          :upgrade(weak) => {
            ended.push("{place} {id_of(weak)}")
            picture["{place} {strong}"] = sent.until()
          }
        }
      }
    }

    picture.retain((key, _) => not ended.has(key))
  }

  picture.retain((key, until) => not key.starts_with("clay") and until > at(now))
  picture
}

fn expected_ticker(picture: Picture) -> Text {
  var groups = List<Text>()
  for (prefix, title) in [("tornado", "TORNADO WARNING"), ("storm", "STORM WATCH")] {
    for hour in 0..10 {
      places = ["adams", "boone"].filter(place => {
        picture.any((key, until) => key.starts_with("{place} {prefix}") and until == at(hour))
      })

      if places.is_empty() { continue }
      groups.push("{title} until Jan 9 0{hour}:00Z: {places.join(", ").upper_ascii()}")
    }
  }

  if groups.is_empty() { "NO WARNINGS IN FORCE" } else { groups.join(" | ") }
}

// Does what a screen would with its next update. Each line but the ticker has to change something.
fn read_update(edit picture: Picture, edit screen: Screen, state: State, now: Hour) {
  changes = screen.catch_up(state, time.parse(at(now)) else panic("not a time"))
  update = screen.update(changes, state)
  lines = update.lines()
  for line in lines[..lines.size - 1] {
    match line.words().list() {
      ["SHOW", county, id, until] => {
        expect picture.get("{county} {id}") != until
        picture["{county} {id}"] = until
      }
      ["DROP", county, id, _] => { expect picture.swap_remove("{county} {id}") is not none }
      else => panic("not a change")
    }
  }

  expect lines.last() == "TICKER {expected_ticker(picture)}"
}

test "an old screen and a new one both show what the model does" (steps: List<Step>) {
  var state = State(), history = List<Sent>(), now: Hour = 0
  var old_screen = Screen(["adams", "boone"]), old_picture = Picture()
  for step in steps + [Step.let_screen_read] {
    match step {
      :send(sent) => {
        :publish(bulletin) = protocol.parse(sent.line()) else panic("not a bulletin")
        state.publish(bulletin)
        history.push(sent)
      }
      :set_clock(hour) => now = hour
      :let_screen_read => {
        was_right = old_picture == expected_picture(history, now)
        is_same_time = old_screen.drawn_at == time.parse(at(now))
        if is_same_time { expect old_screen.is_behind(state) != was_right }

        read_update(edit old_picture, edit old_screen, state, now)
        expect old_picture == expected_picture(history, now)
      }
    }

    var new_screen = Screen(["adams", "boone"]), new_picture = Picture()
    read_update(edit new_picture, edit new_screen, state, now)
    expect new_picture == expected_picture(history, now)
  }
}
