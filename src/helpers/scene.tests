// Runs the real main on a simulated disk, network and clock.
import server/scenarios { write_bytes }
import /src/main

// A server that's saving keeps its rolls in mill/rolls. The disk starts with `files`.
pub fn with_server(is_saving: Bool = false, files: [(Str, [u8])] = [], scene: fn()) {
  var settings: List<Str> = ["--listen", "127.0.0.1:8090"]
  if is_saving { settings.extend(["--data", "mill/rolls"]) }
  scenarios.run(main.main, settings: settings, files: files, scene)
}

// Sends text on the named connection, which stays open, and returns what arrives within a second.
pub fn send(connection: Str, text: Str) -> Text {
  write_bytes(connection, text, 1s).bytes().utf8_lossy()
}

// The first lines of README.md's example.
pub const setup = "grade A 3000 6000 8\ngrade B 1500 6000 20\nroll 500 50 200\n"
