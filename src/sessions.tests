// Answers requests as talk.stet does, but with no disk, no roles and no limit on memory. A test in
// main.tests compares the two.
import server/saved_state
import ./dispatch
import ./driving
import ./protocol
import ./queries
import ./replies { Reply }
import ./samples
import ./state { State }
import ./wording

// A rejected request's draft is discarded, and an accepted one has to keep the State's rules.
pub fn send(edit saved: State, line: Str) -> Text {
  var draft = copy saved
  reply = respond(edit draft, line) catch rejection { return rejection.reply() }
  expect broken_rule(saved, draft) is none
  saved = draft
  reply.text()
}

pub fn accept(edit saved: State, lines: [Text]) {
  for line in lines { expect not send(edit saved, line).starts_with("ERR") }
}

pub fn broken_rule(before: State, after: State) -> Text? {
  var tx = saved_state.fake_tx("", Moment.epoch())
  saved_state.run_rules(before, after, edit tx)
  tx.broken_rule.map(rule => "{rule}")
}

fn respond(edit draft: State, line: Str) -> Reply {
  match protocol.parse(line) {
    :query(query) => queries.run(draft, query)
    :drive(command) => driving.run(edit draft, command, "dan", Moment.epoch())
    :dispatch(command) => {
      dispatch.run(edit draft, command)
      Reply {}
    }
    :plan(name) => {
      load = draft.unstarted_order(name)
      proposal = dispatch.propose(load, draft.trailer(load.trailer))
      draft.save_plan(name, proposal)
      Reply { listing: wording.plan_lines(proposal) }
    }
    :change(name, change) => {
      revision = dispatch.revise(draft.unfinished_trip(name), change)
      dispatch.save_revision(edit draft, name, revision)
    }
  }
}

// A new State that has accepted these requests.
pub fn state_after(lines: [Text]) -> State {
  var saved = state.new()
  accept(edit saved, lines)
  saved
}

// Answers a load's prompts until this one comes up.
pub fn obey_until(edit saved: State, wanted: Str, load: Str = "mon") {
  loop {
    command = samples.prompted(send(edit saved, "NEXT {load}"))
    if command == wanted { return }
    accept(edit saved, [command])
  }
}

// The same for "mon", and then answers that prompt too.
pub fn obey_through(edit saved: State, step: Text) {
  obey_until(edit saved, step)
  accept(edit saved, [step])
}

// ## The load "mon"

// It has a plan, and hasn't started.
pub fn buried_load() -> State { state_after(samples.buried_load_lines() + ["PLAN mon"]) }

pub fn started(lines: [Text]) -> State { state_after(lines + ["PLAN mon", "START mon"]) }

// The trip with C on L1, B on L2 and A on L3, just after this step was confirmed.
pub fn three_cars_after(step: Text) -> State {
  var saved = started(samples.three_car_lines())
  obey_through(edit saved, step)
  saved
}

// Makes a change that leaves this many temporary unloads, and returns its reply.
pub fn change(edit saved: State, line: Str, unloads: Int) -> Text {
  reply = send(edit saved, line)
  expect reply.starts_with("* temporary-unloads {unloads}\n")
  expect send(edit saved, "SHOW PLAN mon") == reply
  reply
}

pub fn moves(edit saved: State) -> List<Text> {
  send(edit saved, "MOVES mon")
    .lines()
    .filter_map(line => line.strip_prefix("* ").map(move => "{move}"))
}

pub fn everything_shown(edit saved: State) -> List<Text> {
  ["MOVES mon", "SHOW LOAD mon", "SHOW PLAN mon", "SHOW DAMAGE mon"].map(
    line => send(edit saved, line)
  )
}

// Sends a request that mustn't alter anything, and returns its reply.
pub fn refusal(edit saved: State, line: Str) -> Text {
  before = everything_shown(edit saved)
  reply = send(edit saved, line)
  expect everything_shown(edit saved) == before
  reply
}
