// The requests that only read.
import ./planner
import ./protocol { Query, Verb }
import ./reply { Reply }
import ./reports
import ./town { Town }

pub fn run(town: Town, query: Query) -> Reply {
  match query {
    :help => Reply { details: Verb.all.map(verb => "{verb.form().pad_end(46)} {verb.purpose}") }
    :materials => reports.materials(town)
    :status => reports.status(town)
    :show(project) => reports.project(town, town.project(project))
    :sailings => reports.sailings(town)
    :plan(names) => {
      var draft = copy town
      certainty = planner.load(edit draft, names)
      reply = reports.load(town, draft, names, certainty)
      in_order = town.earliest_first(names).map(sailing => "{sailing.name}").join(" ")
      Reply { ..reply, summary: "{reply.summary}, if you type: load {in_order}" }
    }
  }
}
