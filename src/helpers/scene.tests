// Runs the real main on a simulated disk, network and clock.
import server/scenarios { close, kill, power_loss, send_sigterm, start, wait, write_bytes }
import /src/main

// A server that's saving keeps its rolls in mill/rolls. The disk starts with `files`.
pub fn with_server(is_saving: Bool = false, files: [(Str, [u8])] = [], scene: fn()) {
  var settings: List<Str> = ["--listen", "127.0.0.1:8090"]
  if is_saving { settings.extend(["--data", "mill/rolls"]) }
  scenarios.run(main.main, settings: settings, files: files, scene)
}

// Sends text on the named connection, which stays open, and returns what arrives within a second.
pub fn send(connection: Str, text: Str) -> Text {
  write_bytes(connection, text, 1s).bytes().utf8_lossy()
}

// Leaves out a last line that broke off.
pub fn whole_lines(text: Str) -> List<Text> {
  text.lines()[..text.count("\n")].map(line => "{line}")
}

pub type Break = hang_up | bad_line | silence | shutdown | crash | power_cut

// Ends the connection "a". The next line that's sent on it opens a new one.
pub fn interrupt(how: Break) {
  match how {
    :hang_up => {}
    :bad_line => expect send("a", "nonsense\n") == "bye bad_line\n"
    :silence => wait(61m)
    :shutdown => send_sigterm()
    :crash => kill()
    :power_cut => power_loss()
  }

  if how is :shutdown | :crash | :power_cut { start([]) }
  close("a")
}
