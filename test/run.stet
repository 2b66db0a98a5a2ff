// Checks the built server, for what a simulation can't show: real sockets and real files.
import exec
import io
import net
import settings
import unix

fn main() {
  program = Env.get("PROGRAM") else panic("PROGRAM isn't set")
  port = settings.port("PORT") else panic("PORT isn't set")
  io.save("staff", "dee 2 dee-0123456789abcdef\n")
  command = exec.any_program(program, ["--listen", "127.0.0.1:{port}", "--staff", "staff"])
  :started(server) = exec.start(command, exec.Start { output: :pipe, error: :inherit })
    else panic("the server didn't start")
  if Exec.stream(server, :output)?.next() is none { panic("the server didn't start") }

  client = net.connect("127.0.0.1", port)
  client.add("AUTH dee-0123456789abcdef\n".bytes)
  if (client.next() else []) != "OK dee dispatcher\n" { panic("the dispatcher can't sign in") }
  client.add("TRAILER a height=1 gap=1 ramp=none payload=1 front=1 rear=1 top-heavy=1\n".bytes)
  if (client.next() else []) != "OK\n" { panic("the trailer wasn't saved") }

  // On Windows, :term is a kill.
  stopped = exec.stop(server, :term, 10s)
  if stopped is not :exited(0) and Process.system() is not :windows {
    panic("the server didn't stop cleanly")
  }
}
