// A short check of the built server, for what a simulation can't show: real sockets, speed and
// memory. Add your spec's largest sizes and loads here. Tests of behavior, races and failures go in
// src/main.tests.
//
// stet runs this in an empty folder, with the program's path in PROGRAM and a free port in PORT.
// For more ports, use the next few.
import exec
import net
import settings
import unix

fn main() {
  program = Env.get("PROGRAM") else panic("PROGRAM isn't set")
  port = settings.port("PORT") else panic("PORT isn't set")
  command = exec.any_program(program, ["--listen", "127.0.0.1:{port}"])
  :started(server) = exec.start(command, exec.Start { output: :pipe, error: :inherit })
    else panic("the server didn't start")
  if Exec.stream(server, :output)?.next() is none { panic("the server didn't start") }

  client = net.connect("127.0.0.1", port)
  client.add("LINENS\n".bytes)
  if (client.next() else []) != "OK 0\n".bytes { panic("the catalog isn't empty") }

  // On Windows, :term is a kill.
  stopped = exec.stop(server, :term, 10s)
  if stopped is not :exited(0) and Process.system() is not :windows {
    panic("the server didn't stop cleanly")
  }
}
