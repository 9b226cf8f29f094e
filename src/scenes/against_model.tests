// Compares the running broker with the model in ../model.tests, on generated steps.
import server/scenarios {
  close, count_writes_containing, move_clock, power_loss, start, wait, write_file,
}
import ../model { Cast, Listing, Model, Picture, Place, Sent, Time }
import ./helpers {
  lines_of, log_in, receive, send, set_clock, with_broker, with_file, without_file,
}

with scenarios

type Days = Int where -4_000 <= it <= 4_000

type Step =
  | send(Sent)
  | set_clock(Time)
  | cut_power
  | edit_file(Listing?)
  | run_with_wrong_clock(error: Days, at_start: Bool)

type Steps = List<Step> where it.size <= 30

// Returns each screen's name and counties. The one named "local" is the file's channel.
fn screens_of(plain: Model) -> List<(Text, List<Place>)> {
  var screens: List<(Text, List<Place>)> = [
    ("north", plain.listed([:adams, :clay, :st_louis])),
    ("south", plain.listed([:clayton, :st_louis])),
  ]
  if plain.file is not none { screens.push(("local", plain.listed(model.local_coverage))) }
  screens
}

fn subscribe(connection: Str, coverage: [Place], plain: Model) {
  is_channel = connection == "local"
  counties = coverage.map(place => place.name).join(",")
  reply = send(connection, if is_channel { "CHANNEL local" } else { "SUBSCRIBE {counties}" })
  lines = lines_of(reply)
  expect lines.first() == "OK"
  plain.expect_update(coverage, Picture(), lines[1..], is_channel)
}

fn disconnect(plain: Model) {
  close("ann")
  for (name, _) in screens_of(plain) { close(name) }
}

fn reconnect(plain: Model) {
  log_in("ann")
  for (name, coverage) in screens_of(plain) { subscribe(name, coverage, plain) }
}

test "the running broker matches the model, and wakes a screen just when its board changes" (
  cast: Cast,
  steps: Steps,
) {
  with_broker(() => {
    var plain = Model(cast)
    set_clock(model.text_of(plain.now))
    for (name, coverage) in screens_of(plain) { subscribe(name, coverage, plain) }

    for step in steps {
      before = copy plain
      match step {
        :send(sent) => { expect send("ann", sent.line(cast)) == plain.publish(sent) }
        :set_clock(to) => {
          plain.now = to
          set_clock(model.text_of(to))
          wait(1s)
        }
        :cut_power => {
          power_loss()
          disconnect(plain)
          start([])
          reconnect(plain)
        }
        :edit_file(listing) => {
          power_loss()
          disconnect(plain)
          plain.file = listing
          if listing is some(file) { write_file("station.txt", file.text()) }
          start(if listing is none { without_file } else { with_file })
          reconnect(plain)
        }

        // Once the clock has been put right, nothing has changed.
        :run_with_wrong_clock(error, at_start) => {
          disconnect(plain)
          if at_start { power_loss() }
          move_clock(24h * error)
          if at_start { start([]) }
          wait(1h, jumps: 4)
          set_clock(model.text_of(plain.now))
          reconnect(plain)
        }
      }

      for (name, coverage) in screens_of(plain) {
        if plain.picture(coverage) == before.picture(coverage) {
          expect receive(name) == []
        } else {
          plain.expect_update(
            coverage,
            before.picture(coverage),
            receive(name),
            is_channel: name == "local",
          )
        }
      }
    }

    subscribe("newcomer", plain.listed(Place.all), plain)

    // What the file left out is still there.
    plain.file = none
    start(without_file)
    subscribe("last", Place.all, plain)
  })
}

// Any write makes the screens that cover its county work out their boards again.
test "a bulletin is written to the store exactly when it rules something new" (
  cast: Cast,
  bulletins: List<Sent>,
) {
  with_broker(() => {
    var plain = Model(cast)
    set_clock(model.text_of(plain.now))
    for sent in bulletins + bulletins {
      before = copy plain
      writes = count_writes_containing("")
      expect send("ann", sent.line(cast)) == plain.publish(sent)
      expect (count_writes_containing("") == writes) == plain.rules_as(before)
    }
  })
}
