// Handles requests as talk.stet does, but with no disk and no roles.
import server/saved_state
import ./dispatch
import ./driving
import ./protocol
import ./queries
import ./samples
import ./state { State }

// A rejected request's draft is discarded, and an accepted one has to keep the State's rules.
pub fn send(edit saved: State, line: Str) -> Text {
  var draft = copy saved
  reply = respond(edit draft, line) catch rejection { return rejection.reply() }
  expect broken_rule(saved, draft) is none
  saved = draft
  reply
}

pub fn broken_rule(before: State, after: State) -> Text? {
  var tx = saved_state.fake_tx("", Moment.epoch())
  saved_state.run_rules(before, after, edit tx)
  tx.broken_rule.map(rule => "{rule}")
}

fn respond(edit draft: State, line: Str) -> Text {
  match protocol.parse(line) {
    :query(query) => queries.run(draft, query).text()
    :drive(command) => driving.run(edit draft, command, "dan", Moment.epoch()).text()
    :dispatch(command) => {
      dispatch.run(edit draft, command)
      "OK"
    }
    :plan(name) => {
      load = draft.unstarted_order(name)
      draft.save_plan(name, dispatch.propose(load, draft.trailer(load.trailer)))
      "OK"
    }
    :change(name, change) => {
      revision = dispatch.revise(draft.unfinished_trip(name), change)
      dispatch.save_revision(edit draft, name, revision).text()
    }
  }
}

// The load "mon", with its plan.
pub fn buried_load() -> State {
  var saved = state.new()
  for line in samples.buried_load_lines() + ["PLAN mon"] { expect send(edit saved, line) == "OK" }
  saved
}

// Answers a load's prompts until this one comes up.
pub fn obey_until(edit saved: State, wanted: Str, load: Str = "mon") {
  loop {
    command = samples.prompted(send(edit saved, "NEXT {load}"))
    if command == wanted { return }
    expect not send(edit saved, command).starts_with("ERR")
  }
}
