// arrivals --listen HOST:PORT --model FILE
//
// A UDP server that says when an earthquake's waves should reach given stations.

import cli
import io
import net
import serving
import settings
import tasks
import ./lookup
import ./model { Model }

// No UDP datagram is larger, so none is dropped for its size.
const max_request_size = 65_535

// Requests beyond these wait in the socket's buffer, so a flood can't use up the memory.
const max_requests_at_once = 64

data Options is cli.Cli {
  listen: net.Address,  // where requests arrive
  model: cli.File,      // a JSON file with the layers and their range
}

data Datagram { sender: net.Peer, bytes: List<u8> }

fn next_datagram(socket: net.Socket) -> tasks.Next<Datagram> {
  var bytes = List<u8>()
  match Udp.receive(socket, edit bytes, max_request_size) {
    :ok(_, sender) => :ok(Datagram { sender, bytes })
    :refused | :timed_out => :not_yet
    :closed | :canceled | :malformed => :done
  }
}

fn handle_datagram(socket: net.Socket, model: Model, datagram: Datagram) {
  reply = lookup.respond(model, datagram.bytes) else return

  // A reply that can't be sent is like one that's lost on the way: the client asks again.
  _ = Udp.reply(socket, datagram.sender, reply)
}

// Gives each datagram a task of its own, so a panic ends only that request. Returns true if it was
// canceled, and false if the socket failed.
fn serve(socket: net.Socket, model: Model) -> Bool {
  tasks.workers<Datagram>(
    max_tasks: max_requests_at_once,
    limits: tasks.request_limits,
    () => next_datagram(socket),
    datagram => handle_datagram(socket, model, datagram),
  )
  tasks.is_canceled()
}

// The exit code is 2 if the server can't start, and 1 if its socket fails later.
fn main() -> u8 {
  options = cli.read<Options>("arrivals") catch e { return cli.report(e) }
  model = settings.json_file<Model>(options.model.path()) catch e {
    return io.report(2, "arrivals: {e}")
  }

  address = options.listen
  _serving = serving.begin()
  socket = net.listen_udp(address.host, address.port) catch e {
    return io.report(2, "arrivals: {e}")
  }

  port = LocalPort.of_socket(socket) else panic("an open UDP socket has a port")
  Console.line("listening on {address.line_with_port(port)}")
  was_told_to_stop =
    tasks.cancel_when(() => serve(socket, model), () => { _ = Signal.wait_for_term() })
  if was_told_to_stop { 0 } else { io.report(1, "arrivals: the socket failed") }
}
