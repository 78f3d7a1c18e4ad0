// scorekeeper --listen HOST:PORT [--data DIR]
//
// Collects exposure and purchase events, and compares two checkout designs. README.md describes the
// protocol. SHOP_TOKENS and ANALYST_TOKENS each hold name:token pairs, separated by commas.
import cli
import net
import system
import tasks
import server/listener
import server/saved_state
import ./access { Access }
import ./outage { OutageLog, Outages }
import ./protocol
import ./state { database, State }
import ./talk

// An experiment is only scored to read or close it. `result_of` and `State.close` each claim that
// they go by the store's time.
claim never uses State.score except [talk.result_of, State.check_closing]

// The state is read after the store has given that time, so it has every change from before then.
claim before saved_state.Database.state(_) inside talk.run_command {
  saved_state.Database.change returned _
}

// RESULT and CLOSE go by the latest outage, as it was during that request.
claim before State.score(_, _, _, outage) inside talk.run_command {
  any OutageLog.latest(_) returned latest { latest == outage }
}

// An experiment is only closed by force if the request asked for that.
claim before State.close(_, name, _, _, is_forced) inside talk.run_command {
  if is_forced {
    any protocol.parse_command(_) returned command { command == :force_close(name) }
  }
}

data Options is cli.Cli {
  listen: net.Address,  // where shop servers and analysts connect
  data: cli.File?,      // the folder that holds the experiments (data by default)
}

fn run_listener(address: net.Address, access: Access) {
  has_listened = listener.serve(
    address.host,
    address.port,
    talk.options,
    port => Console.line("listening on {address.line_with_port(port)}"),
    connection => talk.handle_connection(edit connection, access),
    talk.send_goodbye,
  )
  if not has_listened { tasks.quit(1) }
}

// The exit code is 2 for a bad setting, 3 if the data is in use, 4 if it's damaged, and 1 for any
// other failure.
fn main() {
  system.private_file_modes()  // so that this machine's other users can't read what it saves
  options = cli.read<Options>("scorekeeper")
  tokens = access.from_env()
  data: Path = options.data?.path() else "data"
  with saved_state.Store = database.open_in(data, saved_state.Options {}) {
    with Outages = OutageLog() {
      database.upkeep().run(() => run_listener(options.listen, tokens))
    }
  }
}
