// FORECASTERS=NAME:TOKEN,… broker --listen HOST:PORT [--data DIR] [--station FILE]
//
// Follows weather warnings county by county. README.md describes the protocol.
import cli
import net
import system
import tasks
import server/config
import server/listener
import server/saved_state
import ./acceptance
import ./forecasters { Forecaster }
import ./guests { Guests, Headcount }
import ./state { State, database }
import ./station { Station }
import ./station_file
import ./talk
import ./upkeep

// **One way in.** A bulletin only reaches the store from a connection, past the claims on
// `answer_requests`. Upkeep is the only other code that makes a change.
claim never uses State.publish except [acceptance.accept]
claim never uses acceptance.accept except [Forecaster.publish]
claim never uses Forecaster.publish except [talk.answer_requests]
claim never uses saved_state.Database.change except [Forecaster.publish, upkeep.run]

data Options is cli.Cli {
  listen: net.Address,  // where forecasters and screens connect
  data: cli.File?,      // the folder that holds the warnings (data by default)
  station: cli.File?,   // the file that lists the hazards, counties and channels
}

fn serve(address: net.Address, tokens: config.Tokens, station: Station?) {
  has_listened = listener.serve(
    address.host,
    address.port,
    talk.options,
    port => Console.line("listening on {address.line_with_port(port)}"),
    connection => talk.handle_connection(edit connection, tokens, station),
    talk.send_goodbye,
    background: upkeep.run,
  )
  if not has_listened { tasks.quit(1) }
}

fn main() {
  system.private_file_modes()  // so that this machine's other users can't read what it saves
  options = cli.read<Options>("broker")
  tokens = config.tokens_from_env("FORECASTERS")

  // This comes before the store is opened, so that a bad file leaves the data untouched.
  station = options.station.map(file => station_file.load(file.path()))
  data: Path = options.data?.path() else "data"
  with saved_state.Store = database.open_in(data), Guests = Headcount() {
    database.upkeep().run(() => serve(options.listen, tokens, station))
  }
}
