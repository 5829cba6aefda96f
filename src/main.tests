// These tests run the real main on a simulated network and clock.
import server/scenarios { checkpoint, send_sigterm, udp_connect_to, write_bytes }
import ./editor

with scenarios

fn with_server(scenario: fn()) {
  scenarios.run(main, settings: ["--listen", "127.0.0.1:8090"], scenario)
}

// Returns the reply, which is empty if none comes.
fn send(client: Str, packet: [u8]) -> List<u8> {
  udp_connect_to(client, 8090)
  write_bytes(client, packet, 1s).bytes()
}

test "a patch arrives in one packet, even after packets that aren't requests" {
  with_server(() => {
    expect send("stranger", "hello").is_empty()
    expect send("stranger", editor.request(7, 0, 0) + List.filled(294, u8(0))).is_empty()

    reply = send("ann", editor.request(7, -3, 4))
    expect reply.size == 1207 and reply.starts_with(editor.header("HEX!", 7, -3, 4))
  })
}

test "editors that ask at once each get their own patch" {
  requests = List.filled_by(3, i => editor.request(7, i32(i), 0))
  with_server(() => {
    replies = simulate(only: [], () => tasks.map_index(3, i => send("editor-{i}", requests[i])))
    expect replies == requests.filter_map(request => protocol.answer(request))
  })
}

test "the server stops cleanly when it's told to" {
  with_server(() => {
    since = checkpoint()
    send_sigterm()
    expect since.exit_codes() == [0]
  })
}
