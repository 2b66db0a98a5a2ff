// Handles one connection. A write gets its reply only once it's safely on disk, and a read sees
// only what's on disk.
import cores
import error
import net
import server/listener
import server/rules
import ./dispatch
import ./driving
import ./lobby
import ./names { Name }
import ./plan { Plan }
import ./protocol
import ./queries
import ./replies { Rejection, Reply }
import ./room
import ./staff { Staff, User }
import ./state { database }
import ./trip { Change }
import ./wording

const max_line_size = 1_024
const sign_in_timeout = 30s

pub const options: listener.Options = listener.Options {
  idle_timeout: 30m,  // A driver is silent while fetching a car.
  request_read_timeout: 30s,
  shutdown_timeout: 4s,
  files_per_connection: 0,
  // Those in the listener's own line would take memory, out of the lobby's reach.
  queues_new_callers: false,
}

pub fn handle_connection(edit connection: listener.Connection, everyone: Staff) {
  connection.idle_timeout = sign_in_timeout
  connection.mark_idle()
  greeting = lobby.read_greeting(edit connection, max_line_size) catch reason {
    if not lobby.may_linger() {
      send_goodbye(connection.socket, reason)
      Net.close(connection.socket)
    }

    fail reason
  }

  // A stranger may be speaking another protocol, so none of its later lines is read.
  user = everyone.sign_in(connection.socket, protocol.parse_sign_in(greeting)) catch rejection {
    connection.send("{rejection.reply()}\n")
    connection.flush()
    if not lobby.may_linger() { Net.close(connection.socket) }
    return
  }

  connection.send("OK {user.name} {user.role.name}\n")
  connection.idle_timeout = options.idle_timeout
  loop {
    connection.mark_idle()  // A shutdown doesn't wait for a connection that is between requests.
    line = connection.read_line(max_line_size)
    lobby.make_room()
    reply = respond(user, line).text() catch e {
      match e {
        Rejection(rejection) => rejection.reply()
        error.Error(failure) => {
          Log.line("can't save a change: {failure}")
          "ERR down that may not have been saved, so check before you send it again"
        }
      }
    }

    connection.send("{reply}\n")
    connection.flush()  // The next request may already be here, and may take a while.
  }
}

fn respond(user: User, line: [u8]) -> Reply {
  // **Roles.** Only a driver moves a trip on, and only a dispatcher edits or plans.
  claim before driving.run(_, _, _, _) { user.role == :driver }
  claim before dispatch.run(_, _) { user.role == :dispatcher }
  claim before make_plan(_) { user.role == :dispatcher }
  claim before change_trip(_, _) { user.role == :dispatcher }

  request = protocol.parse(line)
  match request {
    :query(query) => queries.run(database.state(), query)
    :dispatch(command) => {
      user.check_role(:dispatcher)
      room.check(request)
      database.change(rules.no_caller(), (state, _) => dispatch.run(edit state, command))
      Reply {}
    }
    :plan(name) => {
      user.check_role(:dispatcher)
      room.check(request)
      Reply { listing: wording.plan_lines(make_plan(name)) }
    }
    :change(name, change) => {
      user.check_role(:dispatcher)
      room.check(request)
      change_trip(name, change)
    }
    :drive(command) => {
      user.check_role(:driver)
      room.check(request)
      database.change(rules.no_caller(), (state, tx) => {
        tx.allow_when_full()
        driving.run(edit state, command, user.name, tx.now)
      })
    }
  }
}

// The search runs on another thread and outside any save, so that drivers don't wait for it.
fn make_plan(name: Name) -> Plan {
  order = database.state().unstarted_order(name)
  rig = database.state().trailer(order.trailer)
  proposal = cores.compute(() => dispatch.propose(order, rig))
    else fail Rejection(:busy, "there's no time to plan now")
  database.change(rules.no_caller(), (state, _) => state.save_plan(name, proposal))
  proposal
}

fn change_trip(name: Name, change: Change) -> Reply {
  current = database.state().unfinished_trip(name)
  revision = cores.compute(() => dispatch.revise(current, change))
    else fail Rejection(:busy, "there's no time to plan now")
  database.change(rules.no_caller(), (state, tx) => {
    tx.allow_when_full()
    dispatch.save_revision(edit state, name, revision)
  })
}

pub fn send_goodbye(socket: net.Conn, reason: listener.EndReason) {
  match reason {
    :full => _ = Net.write(socket, "ERR busy the server is full\n")
    :too_long => _ = Net.write(socket, "ERR bad a line has at most {max_line_size} bytes\n")
    :draining | :idle | :stopped(_) | :closed | :aborted => {}
  }
}
