// lookalike --listen HOST:PORT --designers FILE --data DIR
//
// A broker that tells designers when their draft book covers start to look alike. README.md
// describes the protocol.
import cli
import net
import system
import tasks
import server/config
import server/listener
import server/rules
import server/saved_state
import ./inboxes { Inboxes }
import ./roster
import ./state { database, State }
import ./talk

// Only a request can change a book, or mark notices as seen.
claim never uses State.revise except [talk.respond]
claim never uses State.rename except [talk.respond]
claim never uses Inboxes.mark_seen except [talk.respond]

data Options is cli.Cli {
  listen: net.Address,  // where designers connect
  designers: cli.File,  // a line for each designer: a name, 0 and a token
  data: cli.File,       // the folder for the drafts and notices
}

fn run_listener(address: net.Address, tokens: config.Tokens, limits: listener.Options) {
  has_listened = listener.serve(
    address.host,
    address.port,
    limits,
    port => Console.line("listening on {address.line_with_port(port)}"),
    connection => talk.handle_connection(edit connection, tokens),
    talk.send_goodbye,
    background: roster.cut_off_displaced,
  )
  if not has_listened { tasks.quit(1) }
}

fn main() { run_broker(talk.options) }

// This is split from `main` so that a test can run the broker with room for only a few connections.
pub fn run_broker(limits: listener.Options) {
  system.private_file_modes()  // so that this machine's other users can't read the drafts
  options = cli.read<Options>("lookalike")
  tokens = config.tokens_from_file(options.designers.path())
  with saved_state.Store = database.open_in(options.data.path()), roster.Roster = roster.new() {
    // A full disk refuses even this change, but designers can still read.
    database.change(rules.no_caller(), (state, _) => state.keep_index()) catch e {
      Log.line("searches will be slow until a draft is saved: {e}")
    }

    database.upkeep().run(() => run_listener(options.listen, tokens, limits))
  }
}
