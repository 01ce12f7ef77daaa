// oncall --listen HOST:PORT [--data DIR]
//
// Pages responders about alerts, and escalates the pages that nobody acknowledges. README.md
// describes the protocol.
import cli
import net
import system
import tasks
import server/listener
import server/state_machine
import ./dispatcher
import ./engine { Engine }
import ./input
import ./lobby { Lobby }
import ./pager { Pager }
import ./steady_clock { SteadyClock }
import ./talk

// Only the dispatcher takes a page back or runs the timers, so no client's request can.
claim never uses engine.release except [dispatcher.dispatch]
claim never uses engine.escalate except [dispatcher.dispatch]
claim never uses engine.end_quiet_times except [dispatcher.dispatch]
claim never uses dispatcher.dispatch except [dispatcher.run]

// A page is only acknowledged or delivered by way of the functions whose claims say when it may be.
claim never uses engine.acknowledge except [Pager.acknowledge]
claim never uses engine.deliver except [Pager.wait_for_page]
claim never uses Pager.acknowledge except [talk.respond]
claim never uses Pager.wait_for_page except [talk.respond]

// Nor is a trouble cleared any other way.
claim never uses engine.clear except [talk.respond]

// Nothing gets around those by sending the engine a command of its own.
claim never uses state_machine.execute except [
  engine.set_ladder,
  engine.open_page,
  engine.deliver,
  engine.acknowledge,
  engine.release,
  engine.escalate,
  engine.set_clock_offset,
  engine.raise,
  engine.clear,
  engine.set_quiet_time,
  engine.end_quiet_times,
]

// The listener's own reads would take in more of a batch than a connection has memory for.
claim never uses listener.Connection.read_line except [input.read_line]
claim never uses listener.Connection.fill_buffer

data Options is cli.Cli {
  listen: net.Address,  // where pagers and monitoring tools connect
  data: cli.File?,      // the folder that holds the ladders and pages (data by default)
}

fn serve(address: net.Address) {
  has_listened = listener.serve(
    address.host,
    address.port,
    talk.options,
    port => Console.line("listening on {address.line_with_port(port)}"),
    connection => talk.handle_connection(edit connection),
    talk.send_goodbye,
    background: () => {
      _ = tasks.all(dispatcher.run, steady_clock.keep_offset_saved)
    },
  )
  if not has_listened { tasks.quit(1) }
}

fn main() {
  system.private_file_modes()  // so that this machine's other users can't read what it saves
  options = cli.read<Options>("oncall")
  folder: Path = options.data?.path() else "data"
  with Engine = state_machine.new() {
    engine.run(folder, () => {
      with Lobby = lobby.new(), SteadyClock = steady_clock.start() { serve(options.listen) }
    })
  }
}
