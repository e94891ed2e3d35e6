// Why a command was refused. The client gets "error", the case's name and the explanation.

pub type Kind = material | project | stage

pub type Refusal =
  | unknown
  | usage(form: Text)
  | invalid(expected: Text)
  | missing(kind: Kind, name: Text)
  | full(things: Text, limit: Int)

pub fn Refusal.line(self) -> Text {
  match self {
    :unknown => "error unknown: there's no such command, so try help"
    :usage(form) => "error usage: {form}"
    :invalid(expected) => "error invalid: expected {expected}"
    :missing(kind, name) => "error missing: there's no {kind.name} called {name}"
    :full(things, limit) => "error full: there's room for {limit} {things}"
  }
}
