// The requests that change the town. Each edits a draft, which is discarded if it's refused.
import ./measures { Season }
import ./planner
import ./protocol { Command }
import ./reply { Reply }
import ./reports
import ./town { Town }

pub fn run(edit town: Town, command: Command) -> Reply {
  // A proposal only stands for the town that it was made for.
  if command is not :accept(_) { town.withdraw_proposal() }

  before = copy town
  match command {
    :season(season) => town.set_season(season)
    :today(today) => town.set_season(Season { ..town.season(), today })
    :material(material, packing) => town.set_packing(material, packing)
    :stock(material, units) => town.count_stock(material, units)
    :project(project, priority) => town.set_project(project, priority)
    :stage(project, stage) => town.set_stage(project, stage)
    :weathertight(project, stage) => town.set_closing(project, stage)
    :drop_stage(project, stage) => town.drop_stage(project, stage)
    :drop_project(project) => town.drop_project(project)
    :start(project) => town.start_stage(project)
    :finish(project, ends) => town.set_stage_end(project, ends)
    :assign(project, material, units) => town.assign_stock(project, material, units)
    :release(project) => town.release(project)
    :protect(project, is_protected) => town.set_protection(project, is_protected)
    :sailing(sailing, arrives, kg, liters) => town.open_sailing(sailing, arrives, kg, liters)
    :eta(sailing, arrives) => town.reschedule(sailing, arrives)
    :land(sailing) => town.land(sailing)
    :cancel(sailing) => town.cancel(sailing)
    :left(sailing, crates) => {
      for crate in crates { town.leave_behind(sailing, crate) }
      reply = propose_borrowing(edit town)
      return Reply { ..reply, details: reports.setbacks(before, town) + reply.details }
    }
    :recover => return propose_borrowing(edit town)
    :accept(number) => {
      town.accept(number)
      return reports.status(town)
    }
    :allot => {
      plan = planner.allot(edit town)
      return reports.plan(before, town, plan)
    }
    :load(sailing) => {
      plan = planner.load(edit town, sailing)
      return reports.load(before, town, sailing, plan)
    }
  }

  Reply { details: reports.setbacks(before, town) }
}

fn propose_borrowing(edit town: Town) -> Reply {
  var draft = copy town
  plan = planner.recover(edit draft)
  if not plan.transfers.is_empty() { town.propose(plan.transfers) }
  reports.recovery(town, draft, plan)
}
