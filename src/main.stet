// arrivals --listen HOST:PORT --model FILE
//
// A UDP server that says when an earthquake's waves should reach given stations.

import cli
import io
import net
import serving
import settings
import tasks
import ./lookup
import ./model { Model }

// Every datagram that's sent is one that handle_datagram's claims cover.
claim never uses Udp except [net.listen_udp, next_datagram, handle_datagram]
claim never uses handle_datagram except [serve]

// No UDP datagram is larger, so none is dropped for its size.
const max_request_size = 65_535

// Requests beyond these wait in the socket's buffer, so a flood can't use up the memory.
const max_requests_at_once = 64

data Options is cli.Cli {
  listen: net.Address,  // where requests arrive
  model: cli.File,      // a JSON file with the layers and their range
}

data Datagram { sender: net.Peer, bytes: List<u8> }

fn next_datagram(socket: net.Socket) -> tasks.Next<Datagram> {
  // Each request takes a datagram of its own, and keeps its sender.
  claim never uses Udp except [Udp.receive]
  claim Udp.receive.calls.size == 1
  claim if result is :ok(datagram) {
    last Udp.receive returned r and r is :ok(_, sender) and sender == datagram.sender
  }

  // No datagram is passed over. The largest, which comes over IPv6, has 65,527 bytes.
  claim before Udp.receive(_, _, max_bytes) { max_bytes >= 65_527 }
  claim if last Udp.receive returned :ok(_, _) { result is :ok(_) }

  // Nothing that arrives can stop the server, and nor can a report that a reply was undeliverable.
  // But it doesn't go on reading a socket that has failed.
  claim (result is :done) == (last Udp.receive returned :closed | :canceled | :malformed)

  var bytes = List<u8>()
  match Udp.receive(socket, edit bytes, max_request_size) {
    :ok(_, sender) => :ok(Datagram { sender, bytes })
    :refused | :timed_out => :not_yet
    :closed | :canceled | :malformed => :done
  }
}

fn handle_datagram(socket: net.Socket, model: Model, datagram: Datagram) {
  // The sender gets at most one datagram, which is small, and nobody else gets anything.
  claim never uses Udp except [Udp.reply]
  claim Udp.reply.calls.size <= 1
  claim before Udp.reply(_, to, bytes) {
    to == datagram.sender and bytes.size <= 1232 and bytes.size <= 3 * datagram.bytes.size
  }

  // It's the reply to this request, which depends on nothing else but the model.
  claim before Udp.reply(_, _, bytes) {
    lookup.respond(model, datagram.bytes) is some(text) and bytes == text.bytes
  }

  claim if lookup.respond(model, datagram.bytes) is not none { Udp.reply called }

  reply = lookup.respond(model, datagram.bytes) else return

  // A reply that can't be sent is like one that's lost on the way: the client asks again.
  _ = Udp.reply(socket, datagram.sender, reply)
}

// Gives each datagram a task of its own, so a panic ends only that request. Returns true if it was
// canceled, and false if the socket failed.
fn serve(socket: net.Socket, model: Model) -> Bool {
  tasks.workers<Datagram>(
    max_tasks: max_requests_at_once,
    limits: tasks.request_limits,
    () => next_datagram(socket),
    datagram => {
      claim Udp.reply.calls.size <= 1

      handle_datagram(socket, model, datagram)
    },
  )
  tasks.is_canceled()
}

// The exit code is 2 if the server can't start, and 1 if its socket fails later.
fn main() -> u8 {
  options = cli.read<Options>("arrivals") catch e { return cli.report(e) }
  model = settings.json_file<Model>(options.model.path()) catch e {
    return io.report(2, "arrivals: {e}")
  }

  address = options.listen
  _serving = serving.begin()
  socket = net.listen_udp(address.host, address.port) catch e {
    return io.report(2, "arrivals: {e}")
  }

  port = LocalPort.of_socket(socket) else panic("an open UDP socket has a port")
  Console.line("listening on {address.line_with_port(port)}")
  was_told_to_stop =
    tasks.cancel_when(() => serve(socket, model), () => { _ = Signal.wait_for_term() })
  if was_told_to_stop { 0 } else { io.report(1, "arrivals: the socket failed") }
}
