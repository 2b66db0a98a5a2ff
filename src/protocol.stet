// Parses a line into a request. README.md lists the commands.
import ./names { Name, Remark, Vin }
import ./replies { Rejection }
import ./slots { Bay, Slot }
import ./trailer { Kilograms, Limits, Millimeters, Position, Trailer }
import ./trip { Answer, Change, Strap }

pub type Request =
  | query(Query)
  | dispatch(Dispatch)
  | plan(load: Name)
  | change(load: Name, change: Change)
  | drive(Drive)

pub type Query =
  | trailer(name: Name)
  | loads(after: Name?)
  | load(name: Name)
  | plan(load: Name)
  | damage(load: Name)
  | next(load: Name)
  | moves(load: Name)

// A dispatcher's edit to the trailers or the loads, which needs no planning.
pub type Dispatch =
  | describe_trailer(name: Name, description: Trailer)
  | set_position(trailer: Name, slot: Slot, position: Position?)
  | add_load(name: Name, trailer: Name)
  | hitch(load: Name, trailer: Name)
  | set_route(load: Name, dealers: List<Name>)
  | add_car(load: Name, vin: Vin, dealer: Name, height: Millimeters, weight: Kilograms)
  | remove_car(load: Name, vin: Vin)
  | abandon(load: Name)
  | remove_load(name: Name)
  | remove_trailer(name: Name)

// A driver's command.
pub type Drive =
  | start(load: Name)
  | confirm(load: Name, answer: Answer)
  | unscan(load: Name, vin: Vin)
  | reopen(load: Name, stop: Name)
  | note_damage(load: Name, vin: Vin, remark: Remark)

pub fn Drive.load(self) -> Name {
  match self {
    :start(load) | :confirm(load, _) | :unscan(load, _) | :reopen(load, _) => load
    :note_damage(load, _, _) => load
  }
}

const usages: List<Text> = [
  "TRAILER trailer height=MM gap=MM ramp=POSITION payload=KG front=KG rear=KG top-heavy=KG"
    + " [lift=KG]",
  "POSITION trailer position floor=MM weight=KG share=PERCENT [highest=MM]",
  "LOAD load trailer",
  "HITCH load trailer",
  "ROUTE load dealer...",
  "CAR load vin dealer height=MM weight=KG",
  "PLAN load",
  "LEAVE load vin...",
  "REDIRECT load dealer vin...",
  "REROUTE load dealer...",
  "ABANDON load EMPTIED",
  "REMOVE TRAILER trailer",
  "REMOVE LOAD load",
  "REMOVE POSITION trailer position",
  "REMOVE CAR load vin",
  "START load",
  "SCAN load vin",
  "UNSCAN load vin",
  "DAMAGE load vin description...",
  "INSPECTED load vin",
  "PARKED load position",
  "STRAP load position strap",
  "UNLOADED load position",
  "CLOSE load stop",
  "REOPEN load stop",
  "ARRIVE load dealer",
  "NEXT load",
  "MOVES load",
  "LOADS [after]",
  "SHOW TRAILER trailer",
  "SHOW LOAD load",
  "SHOW PLAN load",
  "SHOW DAMAGE load",
]

pub fn parse(line: [u8]) -> Request {
  text = line.utf8() else fail Rejection(:unknown, "that isn't UTF-8")
  words = text.words().list()
  match words[..] {
    ["TRAILER", name, ..] =>
      :dispatch(:describe_trailer(parse_name(name), parse_trailer(words[2..])))
    ["POSITION", name, label, ..] => {
      (rig, slot) = (parse_name(name), parse_slot(label))
      :dispatch(:set_position(rig, slot, parse_position(slot, words[3..])))
    }
    ["LOAD", load, rig] => :dispatch(:add_load(parse_name(load), parse_name(rig)))
    ["HITCH", load, rig] => :dispatch(:hitch(parse_name(load), parse_name(rig)))
    ["ROUTE", load, _, ..] => :dispatch(:set_route(parse_name(load), parse_names(words[2..])))
    ["CAR", load, vin, dealer, ..] => {
      fields = Fields(words[4..], ["height", "weight"])
      height = fields.number("height", 1, trailer.max_millimeters)
      weight = fields.number("weight", 1, trailer.max_kilograms)
      :dispatch(:add_car(parse_name(load), parse_vin(vin), parse_name(dealer), height, weight))
    }
    ["PLAN", load] => :plan(parse_name(load))
    ["LEAVE", load, _, ..] => :change(parse_name(load), :leave(parse_vins(words[2..])))
    ["REDIRECT", load, dealer, _, ..] =>
      :change(parse_name(load), :redirect(parse_name(dealer), parse_vins(words[3..])))
    ["REROUTE", load, ..] => :change(parse_name(load), :reroute(parse_names(words[2..])))
    // The trailer's next trip will take it to be empty, so the dispatcher has to say that it is.
    ["ABANDON", load, "EMPTIED"] => :dispatch(:abandon(parse_name(load)))
    ["REMOVE", "TRAILER", name] => :dispatch(:remove_trailer(parse_name(name)))
    ["REMOVE", "LOAD", name] => :dispatch(:remove_load(parse_name(name)))
    ["REMOVE", "CAR", load, vin] => :dispatch(:remove_car(parse_name(load), parse_vin(vin)))
    ["REMOVE", "POSITION", name, slot] =>
      :dispatch(:set_position(parse_name(name), parse_slot(slot), none))
    ["START", load] => :drive(:start(parse_name(load)))
    ["SCAN", load, vin] => confirmation(load, :scan(parse_vin(vin)))
    ["UNSCAN", load, vin] => :drive(:unscan(parse_name(load), parse_vin(vin)))
    ["DAMAGE", load, vin, _, ..] =>
      :drive(:note_damage(parse_name(load), parse_vin(vin), parse_remark(words[3..])))
    ["INSPECTED", load, vin] => confirmation(load, :inspected(parse_vin(vin)))
    ["PARKED", load, slot] => confirmation(load, :parked(parse_slot(slot)))
    ["STRAP", load, slot, strap] => confirmation(load, :strap(parse_slot(slot), parse_strap(strap)))
    ["UNLOADED", load, slot] => confirmation(load, :unloaded(parse_slot(slot)))
    ["CLOSE", load, stop] => confirmation(load, :close(parse_name(stop)))
    ["REOPEN", load, stop] => :drive(:reopen(parse_name(load), parse_name(stop)))
    ["ARRIVE", load, stop] => confirmation(load, :arrive(parse_name(stop)))
    ["NEXT", load] => :query(:next(parse_name(load)))
    ["MOVES", load] => :query(:moves(parse_name(load)))
    ["LOADS"] => :query(:loads(none))
    ["LOADS", after] => :query(:loads(parse_name(after)))
    ["SHOW", "TRAILER", name] => :query(:trailer(parse_name(name)))
    ["SHOW", "LOAD", name] => :query(:load(parse_name(name)))
    ["SHOW", "PLAN", load] => :query(:plan(parse_name(load)))
    ["SHOW", "DAMAGE", load] => :query(:damage(parse_name(load)))
    else => fail misuse(words.first() else "")
  }
}

fn confirmation(load: Str, answer: Answer) -> Request { :drive(:confirm(parse_name(load), answer)) }

// Returns the token in a connection's first line.
pub fn parse_sign_in(line: [u8]) -> Text {
  ["AUTH", token] =
    line.utf8_lossy().words().list() else fail Rejection(:denied, "begin with AUTH token")
  token
}

fn misuse(command: Str) -> Rejection {
  forms = usages.filter(usage => usage.cut(' ').0 == command)
  if forms.is_empty() { return Rejection(:unknown, "there's no such command") }
  Rejection(:bad, "write {forms.join(", or ")}")
}

fn parse_name(word: Str) -> Name {
  Name.of(word.lower_ascii())
    else fail Rejection(:bad, "a name is 1 to 40 letters, digits and hyphens")
}

fn parse_names(words: [Str]) -> List<Name> { words.map(word => parse_name(word)) }

fn parse_vin(word: Str) -> Vin {
  Vin.of(word.upper_ascii())
    else fail Rejection(:bad, "a VIN is 17 letters and digits, with no I, O or Q")
}

fn parse_vins(words: [Str]) -> List<Vin> { words.map(word => parse_vin(word)) }

fn parse_remark(words: [Str]) -> Remark {
  Remark.of(words.join(" ")) else fail Rejection(
    :bad,
    "a description is at most {names.max_remark_size} bytes of plain text",
  )
}

fn parse_trailer(words: [Str]) -> Trailer {
  required = ["height", "gap", "ramp", "payload", "front", "rear", "top-heavy"]
  fields = Fields(words, required, optional: ["lift"])
  limits = Limits {
    height: fields.millimeters("height"),
    payload: fields.kilograms("payload"),
    front: fields.kilograms("front"),
    rear: fields.kilograms("rear"),
    top_heavy: fields.kilograms("top-heavy"),
    lift: if fields.has("lift") { fields.kilograms("lift") } else { none },
  }

  Trailer { limits, gap: fields.millimeters("gap"), ramp: parse_ramp(fields.text("ramp")) }
}

fn parse_ramp(word: Str) -> Bay? {
  if word == "none" { return none }
  if slots.from_label(word) is some(slot) and not slots.is_upper(slot) { return slots.bay(slot) }
  fail Rejection(:bad, "ramp has to be L1 to L8, or none")
}

fn parse_slot(word: Str) -> Slot {
  slots.from_label(word) else fail Rejection(:bad, "a position is U1 to U8, or L1 to L8")
}

fn parse_strap(word: Str) -> Strap {
  Strap.all.first_where(strap => strap.label == word)
    else fail Rejection(:bad, "a strap is one of {Strap.all.map(strap => strap.label).join(", ")}")
}

fn parse_position(slot: Slot, words: [Str]) -> Position {
  fields = Fields(words, ["floor", "weight", "share"], optional: ["highest"])
  floor = fields.millimeters("floor")
  Position {
    floor,
    capacity: fields.kilograms("weight"),
    share: fields.number("share", trailer.min_share, trailer.max_share),
    highest: parse_highest(fields, slot, floor),
  }
}

fn parse_highest(fields: Fields, slot: Slot, floor: Millimeters) -> Millimeters? {
  if not fields.has("highest") { return none }
  if not slots.is_upper(slot) {
    fail Rejection(:bad, "highest is only for an upper position")
  }

  fields.number("highest", floor, trailer.max_millimeters)
}

// ## Fields

// Words of the form key=value, in any order. None has a default, and an unknown key is refused, so
// a limit isn't lost by misspelling it.
type Fields { values: Map<Text, Text> }

fn Fields.new(words: [Str], required: [Str], optional: [Str] = []) -> Fields {
  var values = Map<Text, Text>()
  for word in words {
    (key, value) = word.cut('=')
    if not (required.has(key) or optional.has(key)) or values.has(key) {
      rest = if optional.is_empty() { "" } else { ", and optionally {optional.join(", ")}" }
      fail Rejection(:bad, "give each of these once, as key=value: {required.join(", ")}{rest}")
    }

    values[key] = value else ""
  }

  Fields { values }
}

fn Fields.has(self, key: Str) -> Bool { @values.has(key) }

fn Fields.text(self, key: Str) -> Str {
  @values.get(key) else fail Rejection(:bad, "{key}= is missing")
}

fn Fields.number(self, key: Str, low: Int, high: Int) -> Int {
  claim if succeeds { low <= result <= high }

  if @text(key).to_int() is some(number) and low <= number <= high { return number }
  fail Rejection(:bad, "{key} has to be a whole number from {low} to {high}")
}

fn Fields.millimeters(self, key: Str) -> Millimeters { @number(key, 0, trailer.max_millimeters) }

fn Fields.kilograms(self, key: Str) -> Kilograms { @number(key, 0, trailer.max_kilograms) }
