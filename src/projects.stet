// A project is one building, which goes up in stages, one after another.
import server/store
import ./measures { Name, Priority, Units, WorkDays }
import ./refusal { Refusal }

const max_stages = 12

// The keys of `needs` are materials.
pub data Stage { name: Name, days: WorkDays, needs: Map<Name, Units> }

pub type Project {
  pub readonly name: Name,
  pub priority: Priority,
  pub is_protected: Bool = false,
  pub readonly stages: List<Stage> = [],
  closing: Name? = none,  // The stage that makes it weathertight, if that isn't simply the last.
}

pub Project is store.Row

pub fn Project.new(name: Name, priority: Priority) -> Project { Project { name, priority } }

// Projects give up material in order of rank, lowest first.
pub fn Project.rank(self) -> Int {
  if @is_protected { measures.max_priority + @priority } else { @priority }
}

// How many of its stages have to be finished for the building to be weathertight.
pub fn Project.stages_to_close_in(self) -> Size {
  if @stages.find_where(stage => stage.name == @closing) is some(at) {
    at + 1
  } else {
    @stages.size
  }
}

// Replaces the stage of that name, or else adds one at the end.
pub fn Project.set_stage(edit self, stage: Stage) {
  if @stages.find_where(each => each.name == stage.name) is some(at) {
    @stages[at] = stage
    return
  }

  if @stages.size >= max_stages { fail Refusal.full("stages in a project", max_stages) }
  @stages.push(stage)
}

pub fn Project.drop_stage(edit self, name: Name) {
  _ = @stages.remove(@position_of(name))
  if @closing == name { @closing = none }
}

pub fn Project.set_closing(edit self, name: Name) {
  _ = @position_of(name)
  @closing = name
}

fn Project.position_of(self, name: Name) -> Size {
  @stages.find_where(stage => stage.name == name) else fail Refusal.missing(:stage, name)
}
