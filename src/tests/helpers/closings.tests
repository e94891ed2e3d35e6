// Follows which stage closes each building in, from what was typed. It never reads the town's own
// record of that.
import ../../town { Town }
import ./model { Roofs }

// Takes note of a confirmed command. Whatever it is, another stage comes to close a building in
// only if the coordinator typed that stage, or is told of it.
pub fn follow_roofs(edit roofs: Roofs, before: Town, command: Str, reply: Str, town: Town) {
  (earlier, words) = (copy roofs, command.words().list())
  match words {
    ["weathertight", project, stage] => roofs[project] = stage
    ["drop", project] => _ = roofs.swap_remove(project)
    ["drop", project, stage] if roofs.get(project) == stage => _ = roofs.swap_remove(project)
    else => {}
  }

  var news = List<Text>()
  for name, project in town.projects {
    roof = model.roof_of(project, roofs) else continue
    if roof == model.roof_of(before.projects[name], earlier) { continue }
    if words is ["stage" | "weathertight", typed, stage, ..] and typed == name and stage == roof {
      continue
    }

    news.push("  {name}: {roof} is now its last stage, and so closes it in")
  }

  expect reply.lines().filter(line => line.contains("closes it in")).join("\n") == news.join("\n")
}

// A stage is dropped unless it's missing, started, or named as weathertight and not the only one.
pub fn expect_fair_drop(before: Town, roofs: Roofs, command: Str, reply: Str) {
  ["drop", name, stage] = command.words().list() else return
  project = before.projects.get(name) else return
  stages = model.stage_names(project)
  if not stages.has(stage) {
    expect reply.starts_with("error missing")
  } else if project.started.any(each => each.name == stage) {
    expect reply.starts_with("error started")
  } else if roofs.get(name) == stage and stages.size > 1 {
    expect reply == "error weathertight: {stage} closes {name} in, so name another stage first"
  } else {
    expect reply.lines().last() == "ok"
  }
}
