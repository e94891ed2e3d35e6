// Why a command was refused. The client gets "error", the case's name and the explanation.
import ./measures { Day, date }

pub type Kind = material | project | stage | sailing

pub type Refusal =
  | unknown
  | usage(form: Text)
  | invalid(expected: Text)
  | missing(kind: Kind, name: Text)
  | no_season
  | exists(sailing: Text)
  | sailed(sailing: Text)
  | booked(sailing: Text, kg: Int, liters: Int)
  | no_crate(sailing: Text, crate: Int)
  | reported(crate: Int)
  | past(today: Day)
  | overdue(sailing: Text)
  | landed(day: Day)
  | started(stage: Text)
  | weathertight(project: Text, stage: Text)
  | not_ready(reason: Text)
  | stale
  | short(material: Text, spare: Int)
  | protected(project: Text)
  | full(things: Text, limit: Int)

pub fn Refusal.line(self) -> Text {
  match self {
    :unknown => "error unknown: there's no such command, so try help"
    :usage(form) => "error usage: {form}"
    :invalid(expected) => "error invalid: expected {expected}"
    :missing(kind, name) => "error missing: there's no {kind.name} called {name}"
    :no_season => "error no_season: begin with season TODAY FREEZE-UP"
    :exists(sailing) => "error exists: {sailing} is already open"
    :sailed(sailing) => "error sailed: {sailing} left a crate behind, so it has already gone"
    :booked(sailing, kg, liters) => "error booked: {sailing} has {kg} kg and {liters} L booked, so to go lower, cancel it and open it again"
    :no_crate(sailing, crate) => "error no_crate: {sailing} has no crate {crate}"
    :reported(crate) => "error reported: crate {crate} is already known to be left behind"
    :past(today) => "error past: today is {date(today)}"
    :overdue(sailing) =>
      "error overdue: {sailing} is due before then, so land it, cancel it or give it a new eta"
    :landed(day) =>
      "error landed: a ship landed on {date(day)}, so if it came sooner, type landed DATE first"
    :started(stage) => "error started: {stage} has already been started"
    :weathertight(project, stage) =>
      "error weathertight: {stage} closes {project} in, so name another stage first"
    :not_ready(reason) => "error not_ready: {reason}"
    :stale => "error stale: that proposal isn't on offer now, so type recover for another"
    :short(material, spare) => "error short: only {spare} {material} are spare in town"
    :protected(project) => "error protected: unprotect {project} first"
    :full(things, limit) => "error full: there's room for {limit} {things}"
  }
}
