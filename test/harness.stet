// Starts the built server for the scripts in this folder, and calls it.
import error
import exec
import net

pub type Thousandths = Decimal(3)

// Sends the commands and closes the sending side, as `nc -N` does.
pub fn call(port: net.Port, commands: Str) -> net.Conn {
  socket = net.connect("127.0.0.1", port)
  socket.add(commands.bytes)
  _ = Net.shutdown(socket)
  socket
}

pub fn read_lines(socket: net.Conn) -> List<Text> {
  var received = List<u8>()
  while socket.next() is some(bytes) { received.extend(bytes) }
  received.utf8_lossy().lines().map(line => "{line}")
}

pub fn thousandths(line: Str, name: Str) -> Int {
  value = line.words().filter_map(word => word.strip_prefix("{name}=")).first()
    else panic("no {name} in {line}")
  (Thousandths.read(value) else panic("{name} isn't a number in {line}")).units
}

pub fn with_server(port: net.Port, max_files: Int, trial: fn() fails error.Error) {
  program = Env.get("PROGRAM") else panic("PROGRAM isn't set")
  flags = "--listen 127.0.0.1:{port} --width 1000 --pace 3600"
  arguments: List<Text> = ["-c", "ulimit -n {max_files} && exec \"$0\" {flags}", "{program}"]
  :started(server) = exec.start(exec.any_program("sh", arguments), exec.Start {
    output: :pipe,
    error: :inherit,
  }) else panic("the server didn't start")

  if Exec.stream(server, :output)?.next() is none { panic("the server didn't start") }
  trial()
  if exec.stop(server, :term, 10s) is not :exited(0) { panic("the server didn't stop cleanly") }
}
