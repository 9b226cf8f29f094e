// Compares the rules with the model in model.tests, with a screen that reads only now and then.
import ./acceptance
import ./model { Cast, Listing, Model, Picture, Place, Sent, Time }
import ./protocol
import ./samples
import ./station { Station }

type Step = send(Sent) | set_clock(Time) | let_screen_read

// Clay's name is the start of Clayton's, which isn't covered.
const coverage: List<Place> = [:adams, :clay, :st_louis]

fn new_screen() -> Screen { Screen(["adams", "clay", "st_louis"]) }
fn clock_of(plain: Model) -> Moment { samples.moment(model.text_of(plain.now)) }

fn reply_to(line: Str, edit state: State, now: Moment, file: Station? = none) -> Text {
  request = protocol.parse(line, file) catch reason { return reason.reply() }
  :publish(bulletin) = request else panic("not a bulletin")
  acceptance.accept(edit state, bulletin, now) catch reason { reason.reply() }
}

fn read_update(edit screen: Screen, state: State, now: Moment) -> List<Text> {
  changes = screen.catch_up(state, now)
  screen.update(changes, state).lines().map(line => copy line)
}

test "replies, an old screen and a new one all match the model" (cast: Cast, steps: List<Step>) {
  var state = State(), plain = Model(cast)
  var old_screen = new_screen(), old_picture = Picture()
  for step in steps + [Step.let_screen_read] {
    now = clock_of(plain)
    match step {
      :send(sent) => {
        expect reply_to(sent.line(cast), edit state, now) == plain.publish(sent)
      }
      :set_clock(at) => plain.now = at
      :let_screen_read => {
        was_right = old_picture == plain.picture(coverage)
        if old_screen.drawn_at == now { expect old_screen.is_behind(state) != was_right }
        expect was_right or old_screen.is_behind(state) or old_screen.time_left(now) <= 0s

        plain.expect_update(coverage, old_picture, read_update(edit old_screen, state, now))
        old_picture = plain.picture(coverage)
      }
    }

    var newcomer = new_screen()
    plain.expect_update(coverage, Picture(), read_update(edit newcomer, state, clock_of(plain)))
  }
}

test "as the file is edited, replies, a channel and a subscriber all match the model" (
  cast: Cast,
  editions: List<(Listing, List<Sent>)>,
) {
  var state = State(), plain = Model(cast)
  now = clock_of(plain)
  for (listing, bulletins) in editions {
    plain.file = listing
    file = samples.station(listing.text())
    covered = plain.listed(model.local_coverage)
    var on_air = Screen.for_channel(file.channels["local"])
    var subscriber = Screen(on_air.coverage), before = Picture()
    for sent in bulletins {
      expect reply_to(sent.line(cast), edit state, now, file) == plain.publish(sent)
      plain.expect_update(covered, before, read_update(edit on_air, state, now), is_channel: true)
      plain.expect_update(covered, before, read_update(edit subscriber, state, now))
      before = plain.picture(covered)
    }
  }
}
