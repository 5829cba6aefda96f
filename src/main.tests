// These tests run the real main on a simulated network and clock.
import json
import server/scenarios {
  checkpoint, run_command, send_sigterm, start, udp_connect_to, write_bytes,
}
import ./editor
import ./hex { Hex }
import ./tiling

with scenarios

fn with_server(scenario: fn()) {
  scenarios.run(main, settings: ["--listen", "127.0.0.1:8090"], scenario)
}

// Returns the reply, which is empty if none comes.
fn send(client: Str, packet: [u8]) -> List<u8> {
  udp_connect_to(client, 8090)
  write_bytes(client, packet, 1s).bytes()
}

test "a patch arrives in one packet, even after packets that aren't requests" {
  with_server(() => {
    expect send("stranger", "hello").is_empty()
    expect send("stranger", editor.request(7, 0, 0, size: 1501)).is_empty()

    reply = send("ann", editor.request(7, -3, 4))
    expect reply.size == 1207 and reply.starts_with(editor.header("HEX!", 7, -3, 4))
  })
}

test "editors that ask at once each get their own patch" {
  requests = List.filled_by(3, i => editor.request(7, i32(i), 0))
  with_server(() => {
    replies = simulate(only: [], () => tasks.map_index(3, i => send("editor-{i}", requests[i])))
    expect replies == requests.filter_map(request => protocol.answer(Atlas([]), request))
  })
}

test "editors that ask at once, at different zooms, each get their own view" {
  requests = ["ZM4?", "HEX?", "ZM3?"].map(tag => editor.padded(tag, 7, 1, 0))
  with_server(() => {
    replies = simulate(only: [], () => tasks.map_index(3, i => send("editor-{i}", requests[i])))
    expect replies == requests.filter_map(request => protocol.answer(Atlas([]), request))
  })
}

test "the server stops cleanly when it's told to" {
  with_server(() => {
    since = checkpoint()
    send_sigterm()
    expect since.exit_codes() == [0]
  })
}

test "a reply is the same whatever its request is padded with, and with no file or an empty one" {
  plain = protocol.answer(Atlas([]), editor.request(10, 0, 0, size: 1500)) else []
  expect plain.size == 1207 and plain.be32(20) == 0

  arguments = "--listen 127.0.0.1:8090{each("", " --landmarks pins.json")}"
  scenarios.run(main, settings: arguments.words().list(), files: [("pins.json", "[]")], () => {
    request = editor.padded("HEX?", 10, 0, 0, size: 1500, filler: each(0, 0xff))
    expect send("ann", request) == plain
  })
}

test "a landmark in the file appears in its own seed's world" {
  pins = `[{"seed": 7, "q": 0, "r": 0, "kind": "temple", "name": "Dawn Shrine"}]`
  arguments = ["--listen", "127.0.0.1:8090", "--landmarks", "pins.json"]
  scenarios.run(main, settings: arguments, files: [("pins.json", pins)], () => {
    middle_site = 24 + 84 * 7 + 2
    pinned = send("ann", editor.request(7, 0, 0))
    expect pinned[middle_site] >> 4 == 9 and pinned.be32(20) != 0

    other = send("ann", editor.request(8, 0, 0))
    expect other[middle_site] >> 4 < 8 and other.be32(20) == 0
  })
}

test "a name in the file comes with its patch, if the request has room for it" {
  pins = `[{"seed": 7, "q": 0, "r": 0, "kind": "temple", "name": " \u00c6sir \"Hall\""}]`
  arguments = ["--listen", "127.0.0.1:8090", "--landmarks", "pins.json"]
  scenarios.run(main, settings: arguments, files: [("pins.json", pins)], () => {
    cells = send("ann", editor.request(7, 0, 0))
    expect cells.size == 1207
    expect send("ann", editor.request(7, 0, 0, size: 1500))
      == concat([cells, [84, 13], ` Æsir "Hall"`])
  })
}

fn tower(q: Int, r: Int, name: Str, seed: u64 = 10) -> Pin {
  Pin { seed, q, r, kind: :tower, name }
}

// Starts the server, and returns what it logged and the size of its fullest reply for patch (0, 0).
fn start_with(pins: [Pin]) -> (List<Text>, Size) {
  var found: (List<Text>, Size) = ([], 0)
  scenarios.run(main, autostart: false, files: [("pins.json", json.encode(copy pins))], () => {
    since = checkpoint()
    start(["--listen", "127.0.0.1:8090", "--landmarks", "pins.json"])
    reply = send("ann", editor.request(10, 0, 0, size: 1500))
    found = (since.log_lines(), reply.size)
  })

  found
}

fn warning(number: Int, q: Int, r: Int) -> Text {
  landmark = "landmark {number} in seed 10, at ({q}, {r}),"
  "hexmap: {landmark} has a name that the largest request doesn't get"
}

test "the server warns of each name that the largest request doesn't get, in the file's order" {
  wall = List.filled_by(12, i => tower(i - 6, 0, "Watchtower {(i + 1).zero_pad(2)} of the Wall"))
  (pins, warnings) = each(
    (wall, [warning(11, 4, 0), warning(12, 5, 0)]),
    (wall.reversed(), [warning(1, 5, 0), warning(2, 4, 0)]),
  )
  (lines, size) = start_with(pins)
  expect lines == warnings and size == 1477
}

test "a name is only warned of if its own seed's patch has no room for it" {
  (sizes, last_seed, is_warned_of) = each(
    ([146, 143][..], 10, false),
    ([146, 144][..], 10, true),
    ([146, 144][..], 11, false),
    ([255, 100, 5][..], 10, true),
  )
  pins = List.filled_by(sizes.size, q => {
    tower(q, 0, "x".repeat(sizes[q]), if q == sizes.size - 1 { u64(last_seed) } else { 10 })
  })

  expect start_with(pins).0 == if is_warned_of { [warning(2, 1, 0)] } else { [] }
}

test "after 20 warnings of lost names, one more line counts the others" {
  (count, last) = each(
    (21, ""),
    (22, "hexmap: the same goes for 1 other"),
    (169, "hexmap: the same goes for 148 others"),
  )
  cells = tiling.cells(Hex { q: 0, r: 0 })
  (lines, size) = start_with(cells[..count].map(cell => tower(cell.q, cell.r, "x".repeat(255))))
  expect lines.first_items(20)
    == List.filled_by(20, i => warning(i + 2, cells[i + 1].q, cells[i + 1].r))
  expect lines[20..].join("\n") == last and size == 1464
}

test "the server won't start with a file that it can't honor in full" {
  mine = `{"seed": 7, "q": 0, "r": 0, "kind": "mine"}`
  overlong =
    `{"seed": 10, "q": 1, "r": 0, "kind": "camp", "name": "N"}`.replace("N", "ö".repeat(128))
  (pins, complaint) = each(
    ("[{mine}, {mine}]", "landmark 2 is on the same cell"),
    ("[{mine.replace("mine", "casino")}]", "kind"),
    ("[{mine.replace("seed", "sede")}]", "sede"),
    ("[{mine},", "pins.json"),
    ("[{mine}, {overlong}]", "landmark 2 has a name of more than 255 bytes"),
  )
  scenarios.run(main, autostart: false, files: [("pins.json", pins)], () => {
    result = run_command("--listen 127.0.0.1:8090 --landmarks pins.json")
    expect result.exit_code == 2 and result.stderr.contains(complaint)
  })
}

test "the server names only the first mistake in a file" {
  (second, complaint) = each(
    (tower(17_179_869_177, -32_212_254_713, ""), "is beyond the last patch"),
    (tower(0, 0, "x".repeat(256)), "is on the same cell as an earlier one"),
  )
  pins: List<Pin> = [tower(0, 0, ""), second]
  scenarios.run(main, autostart: false, files: [("pins.json", json.encode(pins))], () => {
    result = run_command("--listen 127.0.0.1:8090 --landmarks pins.json")
    expect result.exit_code == 2 and result.stderr.trim() == "hexmap: landmark 2 {complaint}"
  })
}

test "the server won't start without an address, or with a file that doesn't exist" {
  (options, missing) =
    each(("", "--listen"), ("--listen 127.0.0.1:8090 --landmarks lost.json", "lost.json"))
  scenarios.run(main, autostart: false, () => {
    result = run_command(options)
    expect result.exit_code == 2 and result.stderr.contains(missing)
  })
}

test "the server won't start with an option that's given twice" {
  (options, repeated) = each(
    ("--listen 127.0.0.1:8090 --landmarks a.json --landmarks b.json", "--landmarks"),
    ("--landmarks a.json --listen 127.0.0.1:8090 --landmarks a.json", "--landmarks"),
    ("--listen 127.0.0.1:8090 --landmarks=a.json --landmarks b.json", "--landmarks"),
    ("--listen 127.0.0.1:8090 --listen 127.0.0.1:8091", "--listen"),
    ("--listen 127.0.0.1:8090 --landmarks a.json --listen=127.0.0.1:8090", "--listen"),
  )
  scenarios.run(main, autostart: false, files: [("a.json", "[]"), ("b.json", "[]")], () => {
    result = run_command(options)
    expect result.exit_code == 2 and result.stderr.contains(repeated) and result.stdout.is_empty()
  })
}

test "a patch is the same whichever patches were asked for before it" {
  with_server(() => {
    first = send("ann", editor.request(10, -4, 12))
    for (seed, q, r) in [(10, -3, 12), (10, -4, 11), (11, -4, 12), (10, 900, -900)] {
      expect send("bob", editor.request(u64(seed), i32(q), i32(r))) != first
      expect send("ann", editor.request(10, -4, 12)) == first
    }
  })
}

// These requests are cheap to answer, so the simulation gets through many more orders.
test "replies never go to the wrong editor" {
  with_server(() => {
    replies = simulate(only: [], () => {
      tasks.map_index(3, i => send("editor-{i}", editor.header("HEX?", 7, i32(i), 0)))
    })

    expect replies == List.filled_by(3, i => editor.header("HEX<", 7, i32(i), 0))
  })
}
