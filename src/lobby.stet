// The connections that haven't signed in. They share the server's memory with the drivers, so when
// that runs short, all but the newest few are cut off.
import rate_limit
import sorted { SortedSet }
import tasks
import server/listener
import ./room

// The listener keeps a session for up to 8 seconds after it ends, in case its client is still
// sending. That can take three times a waiting one's memory, which `room.is_short` doesn't all see.
const lingering_limit = rate_limit.WindowLimit { n: 30, per: 10s }

const cut_off = tasks.Notify.new()

pub shared port Lobby = Strangers { enter, leave, keep_newest, admit_lingerer }

// Connections are numbered as they arrive.
pub type Strangers {
  waiting: SortedSet<Int> = SortedSet(),
  last_number: Int = 0,
  lingering: rate_limit.Window = rate_limit.Window(),
}

pub fn new() -> Strangers { Strangers {} }

unique type Place { number: Int } cleanup Lobby.leave(number)

fn Strangers.enter(edit self) -> Place {
  @last_number += 1
  _ = @waiting.add(@last_number)
  Place { number: @last_number }
}

fn Strangers.leave(edit self, number: Int) { _ = @waiting.remove(number) }

fn Strangers.keep_newest(edit self, count: Size) {
  while @waiting.size() > count and @waiting.pop_first() is some(oldest) {
    cut_off.derive(oldest).wake_all()
  }
}

fn Strangers.admit_lingerer(edit self, now: MonotonicTime) -> Bool {
  @lingering.try_take(lingering_limit, now) is :allowed
}

// Reads a new connection's first line, and fails if it's cut off before that arrives.
pub fn read_greeting(edit connection: listener.Connection, max_bytes: Int) -> List<u8> {
  place = Lobby.enter()
  make_room()
  tasks.cancel_on_wake(cut_off.derive(place.number), () => connection.read_line(max_bytes))
}

pub fn make_room() {
  if room.is_short() { Lobby.keep_newest(room.strangers_allowed_for) }
}

// Whether a stranger who's being turned away can be left for the listener to close. Closing it at
// once frees its memory, but may lose the last reply.
pub fn may_linger() -> Bool {
  not room.is_short() and Lobby.admit_lingerer(Clock.monotonic())
}
