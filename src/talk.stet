// Handles one connection. A write gets its reply only once it's safely on disk, and a read sees
// only what's on disk.
import cores
import error
import net
import server/listener
import server/rules
import ./dispatch
import ./driving
import ./lobby
import ./names { Name }
import ./plan { Plan }
import ./protocol { Request }
import ./queries
import ./replies { Rejection, Reply }
import ./room
import ./staff { Role, Staff, User }
import ./state { database }
import ./trip { Change }
import ./wording

const max_line_size = 1_024
const sign_in_timeout = 30s

pub const options: listener.Options = listener.Options {
  idle_timeout: 30m,  // A driver is silent while fetching a car.
  request_read_timeout: 30s,
  shutdown_timeout: 4s,
  files_per_connection: 0,
  // Those in the listener's own line would take memory, out of the lobby's reach.
  queues_new_callers: false,
}

pub fn handle_connection(edit connection: listener.Connection, everyone: Staff) {
  user = sign_in(edit connection, everyone) else return
  connection.send("OK {user.name} {user.role.name}\n")
  serve_requests(edit connection, user)
}

fn send_reply(edit connection: listener.Connection, reply: Str) {
  connection.send("{reply}\n")
  connection.flush()  // The next request may already be here, and may take a while.
}

pub fn send_goodbye(socket: net.Conn, reason: listener.EndReason) {
  match reason {
    :full => _ = Net.write(socket, "ERR busy the server is full\n")
    :too_long => _ = Net.write(socket, "ERR bad a line has at most {max_line_size} bytes\n")
    :draining | :idle | :stopped(_) | :closed | :aborted => {}
  }
}

// ## Strangers

// It's none if the first line is rejected. That stranger may be speaking another protocol, so none
// of its later lines is read.
fn sign_in(edit connection: listener.Connection, everyone: Staff) -> User? {
  connection.idle_timeout = sign_in_timeout
  connection.mark_idle()
  greeting = lobby.read_greeting(edit connection, max_line_size) catch reason {
    turn_away(connection.socket, reason)
    fail reason
  }

  everyone.sign_in(connection.socket, protocol.parse_sign_in(greeting)) catch rejection {
    send_reply(edit connection, rejection.reply())
    turn_away(connection.socket)
    return none
  }
}

// Closes a stranger's connection at once, unless the lobby lets the listener linger over it. The
// listener can't say goodbye on a closed socket, so a session that has failed is told why here.
fn turn_away(socket: net.Conn, failure: listener.EndReason? = none) {
  if lobby.may_linger() { return }
  if failure is some(reason) { send_goodbye(socket, reason) }
  Net.close(socket)
}

// ## Requests

fn serve_requests(edit connection: listener.Connection, user: User) {
  connection.idle_timeout = options.idle_timeout
  loop {
    connection.mark_idle()  // A shutdown doesn't wait for a connection that is between requests.
    line = connection.read_line(max_line_size)

    // Memory may have run short since the last stranger arrived. Those who came while there was
    // room have to be cut off before they cause a request to be refused.
    lobby.make_room()
    send_reply(edit connection, reply_to(user, line))
  }
}

fn reply_to(user: User, line: [u8]) -> Text {
  respond(user, line).text() catch e {
    match e {
      Rejection(rejection) => rejection.reply()
      error.Error(failure) => {
        Log.line("can't save a change: {failure}")
        "ERR down that may not have been saved, so check before you send it again"
      }
    }
  }
}

fn respond(user: User, line: [u8]) -> Reply {
  // **Roles.** Only a driver moves a trip on, and only a dispatcher edits or plans.
  claim before driving.run(_, _, _, _) { user.role == :driver }
  claim before dispatch.run(_, _) { user.role == :dispatcher }
  claim before make_plan(_) { user.role == :dispatcher }
  claim before change_trip(_, _) { user.role == :dispatcher }

  request = protocol.parse(line)
  if role_needed(request) is some(role) { user.check_role(role) }
  room.check(request)
  match request {
    :query(query) => queries.run(database.state(), query)
    :dispatch(command) => {
      database.change(rules.no_caller(), (state, _) => dispatch.run(edit state, command))
      Reply {}
    }
    :plan(name) => Reply { listing: wording.plan_lines(make_plan(name)) }
    :change(name, change) => change_trip(name, change)
    :drive(command) => database.change(rules.no_caller(), (state, tx) => {
      tx.allow_when_full()
      driving.run(edit state, command, user.name, tx.now)
    })
  }
}

// It's none for a request that anyone who has signed in may send.
fn role_needed(request: Request) -> Role? {
  match request {
    :query(_) => none
    :dispatch(_) | :plan(_) | :change(_, _) => :dispatcher
    :drive(_) => :driver
  }
}

// The search runs on another thread and outside any save, so that drivers don't wait for it.
fn make_plan(name: Name) -> Plan {
  order = database.state().unstarted_order(name)
  rig = database.state().trailer(order.trailer)
  proposal = cores.compute(() => dispatch.propose(order, rig))
    else fail Rejection(:busy, "there's no time to plan now")
  database.change(rules.no_caller(), (state, _) => state.save_plan(name, proposal))
  proposal
}

fn change_trip(name: Name, change: Change) -> Reply {
  current = database.state().unfinished_trip(name)
  revision = cores.compute(() => dispatch.revise(current, change))
    else fail Rejection(:busy, "there's no time to plan now")
  database.change(rules.no_caller(), (state, tx) => {
    tx.allow_when_full()
    dispatch.save_revision(edit state, name, revision)
  })
}
