// Answers requests as talk.stet does, but with no disk, no roles and no limit on memory. A test in
// main.tests compares the two.
import server/saved_state
import ./dispatch
import ./driving
import ./protocol
import ./queries
import ./replies { Reply }
import ./samples
import ./state { State }
import ./wording

// A rejected request's draft is discarded, and an accepted one has to keep the State's rules.
pub fn send(edit saved: State, line: Str) -> Text {
  var draft = copy saved
  reply = respond(edit draft, line) catch rejection { return rejection.reply() }
  expect broken_rule(saved, draft) is none
  saved = draft
  reply.text()
}

pub fn accept(edit saved: State, lines: [Text]) {
  for line in lines { expect not send(edit saved, line).starts_with("ERR") }
}

pub fn broken_rule(before: State, after: State) -> Text? {
  var tx = saved_state.fake_tx("", Moment.epoch())
  saved_state.run_rules(before, after, edit tx)
  tx.broken_rule.map(rule => "{rule}")
}

fn respond(edit draft: State, line: Str) -> Reply {
  match protocol.parse(line) {
    :query(query) => queries.run(draft, query)
    :drive(command) => driving.run(edit draft, command, "dan", Moment.epoch())
    :dispatch(command) => {
      dispatch.run(edit draft, command)
      Reply {}
    }
    :plan(name) => {
      load = draft.unstarted_order(name)
      proposal = dispatch.propose(load, draft.trailer(load.trailer))
      draft.save_plan(name, proposal)
      Reply { listing: wording.plan_lines(proposal) }
    }
    :change(name, change) => {
      revision = dispatch.revise(draft.unfinished_trip(name), change)
      dispatch.save_revision(edit draft, name, revision)
    }
  }
}

// A new State that has accepted these requests.
pub fn state_after(lines: [Text]) -> State {
  var saved = state.new()
  accept(edit saved, lines)
  saved
}

// The load "mon", with its plan.
pub fn buried_load() -> State { state_after(samples.buried_load_lines() + ["PLAN mon"]) }

// Answers a load's prompts until this one comes up.
pub fn obey_until(edit saved: State, wanted: Str, load: Str = "mon") {
  loop {
    command = samples.prompted(send(edit saved, "NEXT {load}"))
    if command == wanted { return }
    accept(edit saved, [command])
  }
}

// The same for "mon", and then answers that prompt too.
pub fn obey_through(edit saved: State, step: Text) {
  obey_until(edit saved, step)
  accept(edit saved, [step])
}
