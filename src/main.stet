// A UDP server that generates any patch of an endless hexagonal map, or a zoomed-out sheet of it.
// It keeps nothing between requests.

import cli
import cores
import io
import net
import serving
import settings
import tasks
import ./atlas { Atlas, Pin }
import ./protocol

// Nothing is sent but the replies that `handle_datagram` vouches for.
claim never uses Udp.reply except [handle_datagram]
claim never uses Udp except [Udp.listen, Udp.receive, Udp.reply]

// Beyond this many, requests wait in the socket, which drops them once it's full.
const max_pending_requests = 1024

// Beyond this many, lost names are only counted.
const max_warnings = 20

data Options is cli.Cli {
  listen: net.Address,   // where editors send their requests
  landmarks: cli.File?,  // a JSON list of the landmarks to pin
}

data Datagram { sender: net.Peer, bytes: List<u8> }

fn next_datagram(socket: net.Socket) -> tasks.Next<Datagram> {
  var bytes = List<u8>()
  match Udp.receive(socket, edit bytes, protocol.max_request_size) {
    :ok(_, sender) => :ok(Datagram { sender, bytes })
    :refused | :timed_out => :not_yet
    :closed | :canceled | :malformed => :done
  }
}

// A reply that can't be made or sent now is like any lost packet: the editor asks again.
fn handle_datagram(socket: net.Socket, atlas: Atlas, datagram: Datagram) {
  claim before Udp.reply(_, to, bytes) {
    to == datagram.sender and protocol.answer(atlas, datagram.bytes) == bytes
  }

  claim Udp.reply.calls.size <= 1

  answer = cores.compute(() => protocol.answer(atlas, datagram.bytes)) else return
  if answer is some(reply) { _ = Udp.reply(socket, datagram.sender, reply) }
}

// Returns true if it was canceled, and false if the socket failed.
fn serve(socket: net.Socket, atlas: Atlas) -> Bool {
  tasks.workers<Datagram>(
    max_tasks: max_pending_requests,
    limits: tasks.request_limits,
    () => next_datagram(socket),
    datagram => handle_datagram(socket, atlas, datagram),
  )
  tasks.is_canceled()
}

fn warn_of_lost_names(atlas: Atlas, pins: [Pin]) {
  proved require every pin in pins { pin.is_on_the_map() and pin.is_named_in(atlas.names) }

  lost = protocol.lost_names(atlas, pins)
  for index in lost.first_items(max_warnings) {
    pin = pins[index]
    landmark: LogLine = "landmark {index + 1} in seed {pin.seed}, at ({pin.q}, {pin.r}),"
    Log.line("hexmap: {landmark} has a name that the largest request doesn't get")
  }

  others = lost.size - max_warnings
  if others == 1 { Log.line("hexmap: the same goes for 1 other") }
  if others > 1 { Log.line("hexmap: the same goes for {others} others") }
}

// The file is read just once. Reloading it would change patches that editors have already seen.
fn load_atlas(landmarks: cli.File?) -> Atlas {
  claim if succeeds and landmarks is not none {
    any settings.json_file<List<Pin>>(_, _) returned pins {
      Atlas(pins) returns atlas and identical(result, atlas)
    }
  }

  file = landmarks else return Atlas([])
  pins = settings.json_file<List<Pin>>(file.path())
  atlas = Atlas(pins)
  warn_of_lost_names(atlas, pins)
  atlas
}

fn main() -> u8 {
  options = cli.read<Options>("hexmap", reject_repeats: true) catch e { return cli.report(e) }
  atlas = load_atlas(options.landmarks) catch e { return io.report(2, "hexmap: {e}") }
  _serving = serving.begin()
  socket = net.listen_udp(options.listen.host, options.listen.port)
  port = LocalPort.of_socket(socket) else return io.report(1, "hexmap: the socket has no port")
  Console.line("listening on {options.listen.line_with_port(port)}")

  was_told_to_stop =
    tasks.cancel_when(() => serve(socket, atlas), () => { _ = Signal.wait_for_term() })
  if was_told_to_stop { 0 } else { io.report(1, "hexmap: the socket failed") }
}
