// The requests that change the town. Each edits a draft, which is discarded if it's refused.
import ./lots { Source }
import ./measures { Name, Season }
import ./planner
import ./projects { Started }
import ./protocol { Command }
import ./reply { Reply }
import ./reports
import ./supplies { has_given_nothing, has_kept }
import ./surplus { has_no_surplus, takes_only_surplus }
import ./town { Town, changes_only_cargo, has_same_crates, keeps_bookings }
import ./warnings

// How much of a material has to be in one place after a command. Returns none for the cargo of a
// sailing that's being loaded or has left crates behind, which the rule on saving checks.
spec fn units_after(town: Town, command: Command, material: Name, place: Source) -> Int? {
  had = town.supplies.units(material, place)
  match command {
    :stock(counted, units) if counted == material and place == :town => units
    :start(name) if place == :town => had - town.next_need(name, material)
    :land(name) if town.sailings.get(name) is some(sailing) =>
      town.supplies.units_once_moved(material, place, sailing.source(), :town)
    :eta(name, arrives) if town.sailings.get(name) is some(sailing) =>
      town.supplies.units_once_moved(
        material,
        place,
        sailing.source(),
        :ship(sailing.name, arrives),
      )
    :cancel(name) if town.is_hold_of(name, place) => 0
    :load(names) if town.is_any_hold_of(names, place) => none
    :left(name, _) if town.is_hold_of(name, place) => none
    else => had
  }
}

// A project can be left with less, or have to wait longer, only by what the coordinator reports.
spec fn reports_loss_or_use(command: Command, project: Name) -> Bool {
  command is :stock(_, _) | :left(_, _) | :eta(_, _) | :cancel(_)
    or command is :start(builder) and builder == project
}

pub fn run(edit town: Town, command: Command) -> Reply {
  // No command makes material appear or vanish.
  claim if succeeds {
    every material: Name {
      every place: Source {
        if units_after(old town, command, material, place) is some(units) {
          town.supplies.units(material, place) == units
        }
      }
    }
  } by {
    cases command
  }

  // No command takes anything from a protected project.
  claim every name, project in old town.projects {
    if succeeds and project.is_protected and not reports_loss_or_use(command, name) {
      town.projects.has(name) and has_kept(old town.supplies, town.supplies, name)
    }
  }

  // Protection is given when I ask for it, and lasts until I lift it.
  claim if succeeds and command is :protect(name, is_protected) {
    town.protects(name) == is_protected
  }

  claim every name: Name {
    (command is :protect(named, _) and named == name)
      or town.protects(name) == (old town).protects(name)
  }

  // Each landing is recorded, and only `landed` can say that cargo came sooner.
  claim if succeeds {
    match command {
      :land(name) => (old town.sailings).get(name) is some(was) and town.landed == was.arrives
      :landed(day) => town.landed == day and town.calendar == old town.calendar
      else => town.landed == old town.landed
    }
  }

  claim if succeeds and command is :land(_) and (old town.landed) is some(was) {
    town.landed is some(day) and day >= was
  }

  // Each start is recorded. No stage is made to end before both that day and today, and so never
  // before both that day and the latest landing.
  claim if succeeds and command is :start(name) {
    town.latest_stage(name) is some(stage)
      and town.calendar is some(season)
      and stage.began == season.today
  }

  claim if succeeds and command is :finish(name, ends) {
    (old town).latest_stage(name) is some(was)
      and town.latest_stage(name) == Started { ..was, ends }
      and if was.began is some(began) and ends < began {
        town.calendar is some(season) and ends >= season.today and ends >= (town.landed else ends)
      }
  }

  // Planning costs no project a stage, as `schedule.keeping_undoes_nothing` shows.
  claim if command is :allot | :load(_) { takes_only_surplus(old town, town) }

  // Nor does it leave material with an unprotected project that can't use it.
  claim if succeeds and command is :allot | :load(_) { has_no_surplus(town) }

  // A load never removes, moves, renumbers or resizes a booked crate.
  claim if command is :load(_) { keeps_bookings(old town, town) }

  // `limits` never removes, moves, renumbers or resizes a booked crate, and never changes what a
  // project holds.
  claim if command is :limits(_, _, _) {
    has_same_crates(old town, town) and identical(town.supplies, old town.supplies)
  }

  // The sailing has the limits that were typed, and every other keeps its own.
  claim if succeeds and command is :limits(name, kg, liters) {
    town.sailings.get(name) is some(sailing)
      and sailing.max_kg == kg
      and sailing.max_liters == liters
      and every other, was in old town.sailings { other == name or town.sailings.get(other) == was }
  }

  // Proposing borrows nothing, and accepting borrows just what was proposed.
  claim if command is :recover { identical(town.supplies, old town.supplies) }
  claim if command is :left(_, _) { has_given_nothing(old town.supplies, town.supplies) }
  claim if succeeds and command is :accept(number) {
    number == old town.proposal_number and (old town).accepts_to(town)
  }

  // No proposal outlives the next change, and no number is used for two.
  claim town.proposal_number >= old town.proposal_number
  claim if succeeds and not town.on_offer().is_empty() {
    command is :left(_, _) | :recover and town.proposal_number > old town.proposal_number
  }

  // A proposal only stands for the town that it was made for.
  if command is not :accept(_) { town.withdraw_proposal() }

  before = copy town
  var reply = Reply {}
  match command {
    :season(season) => town.set_season(season)
    :today(today) => town.set_season(Season { ..town.season(), today })
    :material(material, packing) => town.set_packing(material, packing)
    :stock(material, units) => town.count_stock(material, units)
    :project(project, priority) => town.set_project(project, priority)
    :stage(project, stage) => town.set_stage(project, stage)
    :weathertight(project, stage) => town.set_closing(project, stage)
    :drop_stage(project, stage) => town.drop_stage(project, stage)
    :drop_project(project) => town.drop_project(project)
    :start(project) => town.start_stage(project)
    :finish(project, ends) => town.set_stage_end(project, ends)
    :assign(project, material, units) => town.assign_stock(project, material, units)
    :release(project) => town.release(project)
    :protect(project, is_protected) => town.set_protection(project, is_protected)
    :sailing(sailing, arrives, kg, liters) => town.open_sailing(sailing, arrives, kg, liters)
    :limits(sailing, kg, liters) => town.set_limits(sailing, kg, liters)
    :eta(sailing, arrives) => town.reschedule(sailing, arrives)
    :land(sailing) => town.land(sailing)
    :landed(day) => town.correct_landing(day)
    :cancel(sailing) => town.cancel(sailing)
    :left(sailing, crates) => {
      for crate in crates {
        invariant changes_only_cargo(old town, town, [sailing])

        town.leave_behind(sailing, crate)
      }

      reply = propose_borrowing(edit town)
    }
    :recover => reply = propose_borrowing(edit town)
    :accept(number) => {
      town.accept(number)
      reply = reports.status(town)
    }
    :allot => {
      certainty = planner.allot(edit town)
      reply = reports.plan(before, town, certainty)
    }
    :load(sailings) => {
      certainty = planner.load(edit town, sailings)
      reply = reports.load(before, town, sailings, certainty)
    }
  }

  Reply { ..reply, details: warnings.for_command(command, before, town) + reply.details }
}

fn propose_borrowing(edit town: Town) -> Reply {
  proved require town.on_offer().is_empty()
  claim town.on_offer().is_empty() or town.proposal_number > old town.proposal_number
  claim town.proposal_number >= old town.proposal_number
  claim identical(town.supplies, old town.supplies)

  var draft = copy town
  proposal = planner.recover(edit draft)
  if not proposal.transfers.is_empty() { town.propose(proposal.transfers) }
  reports.recovery(town, draft, proposal)
}
