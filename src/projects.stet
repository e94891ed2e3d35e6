// A project is one building, which goes up in stages, one after another.
import server/store
import ./measures { Day, Name, Priority, Units, WorkDays, date }
import ./refusal { Refusal }

const max_stages = 12

// The keys of `needs` are materials.
pub data Stage { name: Name, days: WorkDays, needs: Map<Name, Units> }

// A stage that the crew has begun. Its materials are used up, so nobody can borrow them. `began` is
// none if it was saved by a version that didn't record that.
pub data Started { name: Name, ends: Day, began: Day? = none }

pub type Project {
  pub readonly name: Name,
  pub priority: Priority,
  pub is_protected: Bool = false,
  pub readonly started: List<Started> = [],
  pub readonly stages: List<Stage> = [],  // Those that are still to start.
  closing: Name? = none,  // The stage that makes it weathertight, if that isn't simply the last.
}
  // A name picks out one stage, whether or not that has started.
  // allow(slow-guard): a project has at most 12 stages.
  claim every at in 0..@stages.size {
    (every earlier in 0..at { @stages[earlier].name != @stages[at].name })
      and every stage in @started { stage.name != @stages[at].name }
  }

  // allow(slow-guard): a project has at most 12 stages.
  claim every at in 0..@started.size {
    every earlier in 0..at { @started[earlier].name != @started[at].name }
  }

  // This isn't claimed of every value, since a town that an earlier version saved may break it, and
  // still has to load.
  claim every method {
    if end_in_order(old @started) { end_in_order(@started) }
  }

pub Project is store.Row

pub fn Project.new(name: Name, priority: Priority) -> Project { Project { name, priority } }

// No started stage ends before an earlier one. The schedule looks only at the latest.
pub spec fn end_in_order(stages: [Started]) -> Bool {
  every later in 0..stages.size {
    every earlier in 0..later { stages[earlier].ends <= stages[later].ends }
  }
}

// Projects give up material in order of rank, lowest first.
pub fn Project.rank(self) -> Int {
  if @is_protected { measures.max_priority + @priority } else { @priority }
}

// No priority puts an unprotected project above a protected one.
pub proof fn protection_outranks_priority(a: Project, b: Project) {
  claim (a.rank() < b.rank())
    == if a.is_protected == b.is_protected { a.priority < b.priority } else { b.is_protected }
}

// The first day, from today on, when the crew can begin another stage.
pub fn Project.crew_free(self, today: Day) -> Day { max(today, @started.last()?.ends else today) }

// What the claims mean by the weathertight stage: the one that the coordinator named, or else the
// last. `at` counts from the project's first stage, whether or not that has started.
pub spec fn Project.is_weathertight_after(self, at: Int) -> Bool {
  if at < 0 or at >= @started.size + @stages.size { return false }
  named = @closing else return at == @started.size + @stages.size - 1
  named == if at < @started.size { @started[at].name } else { @stages[at - @started.size].name }
}

pub fn Project.is_closing(self, stage: Name) -> Bool {
  if @closing is some(name) { stage == name } else { stage == @last_stage() }
}

// Whether or not it has started.
pub fn Project.last_stage(self) -> read Name? {
  if @stages.last() is some(last) { last.name } else { @started.last()?.name }
}

// How many more stages have to start for the building to become weathertight.
pub fn Project.stages_to_close_in(self) -> Size {
  claim result <= @stages.size
  claim every at in 0..@stages.size {
    @is_weathertight_after(@started.size + at) == (result == at + 1)
  }

  if @stages.find_where(stage => @is_closing(stage.name)) is some(at) { at + 1 } else { 0 }
}

// Replaces the stage of that name, or else adds one at the end.
pub fn Project.set_stage(edit self, stage: Stage) {
  if @has_started(stage.name) { fail Refusal.started(stage.name) }
  if @stages.find_where(each => each.name == stage.name) is some(at) {
    @stages[at] = stage
    return
  }

  if @started.size + @stages.size >= max_stages {
    fail Refusal.full("stages in a project", max_stages)
  }

  @stages.push(stage)
}

pub fn Project.drop_stage(edit self, name: Name) {
  // A stage that the coordinator named never gives way to another.
  claim if (old @closing) is not none {
    @closing == old @closing or (@started.is_empty() and @stages.is_empty())
  }

  at = @position_of(name)
  if @closing == name {
    if @started.size + @stages.size > 1 { fail Refusal.weathertight(@name, name) }
    @closing = none
  }

  _ = @stages.remove(at)
}

pub fn Project.set_closing(edit self, name: Name) {
  if not @has_started(name) { _ = @position_of(name) }
  @closing = name
}

// Returns the stage, whose materials the caller has to use up.
pub fn Project.start_next(edit self, today: Day) -> Stage {
  if @stages.is_empty() { fail Refusal.not_ready("{@name} has no stage left to start") }
  if @crew_free(today) > today { fail Refusal.not_ready("the stage before it isn't finished") }
  stage = @stages.remove(0)
  ends = Day.of(today + stage.days) else fail Refusal.invalid("a stage that ends by the year 9999")
  @started.push(Started { name: stage.name, ends, began: today })
  stage
}

pub fn Project.set_end_of_latest(edit self, ends: Day, today: Day) {
  require not @started.is_empty()

  if @earliest_end(today) is some(limit) and ends < limit.day {
    fail Refusal.invalid("a date from {date(limit.day)} on, {limit.reason}")
  }

  @started[@started.size - 1].ends = ends
}

data Limit { day: Day, reason: Text }

// How soon the latest stage that was started can end, if anything limits that.
fn Project.earliest_end(self, today: Day) -> Limit? {
  var limits = List<Limit>()
  if @started.get(@started.size - 2) is some(previous) {
    limits.push(Limit { day: previous.ends, reason: "when {previous.name} ends" })
  }

  // Moving the calendar back is how to record work that was done before its `start` was typed.
  if @started.last() is some(latest) and latest.began is some(began) {
    reason: Text = if today < began { "which is today" } else { "when {latest.name} was started" }
    limits.push(Limit { day: min(today, began), reason })
  }

  limits.max_by(limit => limit.day)
}

fn Project.has_started(self, name: Name) -> Bool { @started.any(stage => stage.name == name) }

fn Project.position_of(self, name: Name) -> Size {
  if @has_started(name) { fail Refusal.started(name) }
  @stages.find_where(stage => stage.name == name) else fail Refusal.missing(:stage, name)
}
