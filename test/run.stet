// Tries the built server on real sockets. It runs in an empty folder, with the program's path in
// PROGRAM and a free port in PORT.
import exec
import io
import net
import settings

fn frame(body: Str) -> List<u8> { concat([u32(body.size).be_bytes(), body]) }

fn main() {
  program = Env.get("PROGRAM") else panic("PROGRAM isn't set")
  port = settings.port("PORT") else panic("PORT isn't set")
  io.save("tokens", "ann 1 ann-0123456789abcdef\n")
  io.save("pairs.json", "\{}")
  command = exec.any_program(program, [
    "--listen",
    "127.0.0.1:{port}",
    "--tokens",
    "tokens",
    "--pairs",
    "pairs.json",
  ])
  :started(server) = exec.start(command, exec.Start { output: :pipe, error: :inherit })
    else panic("the server didn't start")
  if Exec.stream(server, :output)?.next() is none { panic("the server didn't start") }

  client = net.connect("127.0.0.1", port)
  client.add(frame(`{"type":"hello","token":"ann-0123456789abcdef"}`))
  if client.next() != frame(`{"type":"welcome","name":"ann","role":"operator"}`) {
    panic("no welcome")
  }

  if exec.stop(server, :term, 10s) is not :exited(0) { panic("the server didn't stop cleanly") }
}
