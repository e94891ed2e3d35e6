// Chooses how many stages of each project to supply, by branch and bound.
import ./balance { Balance, Demand }

// How much work each of the search's three rounds may spend on trying everything. A round that's
// cut short spends as much again on improving its best answer.
pub const default_effort = 20_000_000

// Earlier fields outweigh later ones. Each building or stage counts as its project's priority.
pub data Score {
  closed_in: Int = 0,       // Buildings that will be weathertight.
  kept: Int = 0,            // Stages that are possible now, and stay so.
  toward_closing: Int = 0,  // Stages that lead to a closing-in for which there's still time.
  stages: Int = 0,
}

pub Score is Ordered

fn Score.plus(self, other: Score) -> Score {
  Score {
    closed_in: @closed_in + other.closed_in,
    kept: @kept + other.kept,
    toward_closing: @toward_closing + other.toward_closing,
    stages: @stages + other.stages,
  }
}

pub data Choice { score: Score, demand: Demand }

// `choices[n]` supplies a project's first n stages. A later choice never draws less or scores less
// than an earlier one. `least` draws nothing, and the `current` choices all fit together.
pub data Candidate { choices: List<Choice>, least: Size, current: Size }

// What the search has established about its answer.
pub type Certainty = best | most_closed_in | unsure

pub data Outcome { picks: List<Size>, certainty: Certainty }

// Returns a choice for each candidate. They fit together, and score no less than those in `start`,
// which have to fit too, and are the current ones unless given.
// A current stage is given up only if the buildings that are closed in leave no room for it.
//
// The first round only asks which buildings to close in, and the second spends what's left without
// changing that. They're far smaller than the whole problem, so even when the third round can't
// try everything, the work has gone where it matters most.
pub fn choose(
  candidates: [Candidate],
  balance: Balance,
  effort: Int = default_effort,
  start: List<Size>? = none,
) -> Outcome {
  var picks = start else candidates.map(candidate => candidate.current)

  closings = candidates.map(candidate => closing_menu(candidate))
  has_most = improve(edit picks, candidates, closings, balance, effort, :closed_in)

  rest = List.filled_by(picks.size, at => menu_like(candidates[at], picks[at]))
  _ = improve(edit picks, candidates, rest, balance, effort, :score)

  everything = candidates.map(candidate => whole_menu(candidate))
  has_best = improve(edit picks, candidates, everything, balance, effort, :score)

  Outcome {
    picks,
    certainty: if has_best { :best } else if has_most { :most_closed_in } else { :unsure },
  }
}

// ## Menus
// A menu is the choices that a round may try for one candidate, in rising order.

fn whole_menu(candidate: Candidate) -> List<Size> {
  List.filled_by(candidate.choices.size - candidate.least, at => candidate.least + at)
}

fn Candidate.closes_in(self, pick: Size) -> Bool { @choices[pick].score.closed_in > 0 }

// What's left of a pick without the new stages that close nothing in.
fn Candidate.without_extras(self, pick: Size) -> Size {
  var needed = pick
  while needed > @current and @closes_in(needed - 1) == @closes_in(pick) { needed -= 1 }
  needed
}

// The least that it can get, and the least that closes it in.
fn closing_menu(candidate: Candidate) -> List<Size> {
  whole_menu(candidate).filter(
    pick => pick == candidate.least
      or (candidate.closes_in(pick) and not candidate.closes_in(pick - 1))
  )
}

// The choices that close it in if `picked` does, and leave it open if not.
fn menu_like(candidate: Candidate, picked: Size) -> List<Size> {
  whole_menu(candidate).filter(pick => candidate.closes_in(pick) == candidate.closes_in(picked))
}

// ## One round

type Goal = closed_in | score

fn Goal.judge(self, choice: Choice) -> Score {
  match self {
    :closed_in => Score { closed_in: choice.score.closed_in }
    :score => choice.score
  }
}

// A candidate as one round sees it. `promise` is what its top choice gains for the room it takes.
data Branch { candidate: Size, menu: List<Size>, has_stake: Bool, promise: F64 }

fn Branch.top(self) -> Size { @menu[@menu.size - 1] }

type Round {
  candidates: [Candidate],
  goal: Goal,
  balance: Balance,   // Has drawn for `picks`.
  picks: List<Size>,  // Candidates that are still undecided have the first choice on their menus.
  branches: List<Branch> = [],
  ceilings: List<Score> = [],  // The most that the branches from each position on could add.
  best_picks: List<Size>,
  best_score: Score = Score {},
  effort: Int,
  visits: Int = 0,
  tried: List<Size>,  // The latest pick that was tried for each candidate, whether or not it fit.
  draws: Int = 0,     // How many draws it would have taken to make each of those in full.
}

// Replaces `picks` if the menus have something better. Returns whether it tried everything.
fn improve(
  edit picks: List<Size>,
  candidates: [Candidate],
  menus: [List<Size>],
  balance: Balance,
  effort: Int,
  goal: Goal,
) -> Bool {
  var round = Round {
    candidates,
    goal,
    balance,
    effort,
    picks: menus.map(menu => menu[0]),
    tried: menus.map(menu => menu[0]),
    best_picks: picks,
  }

  for at, candidate in candidates {
    round.balance.draw(candidate.choices[menus[at][0]].demand)
    round.draws += candidate.choices[menus[at][0]].demand.draws.size
    round.best_score = round.best_score.plus(goal.judge(candidate.choices[picks[at]]))
  }

  round.arrange(menus)
  is_complete = round.explore(0, Score {})
  if not is_complete {
    round.promote_each()
    round.give_back()
  }

  picks = round.best_picks
  is_complete and not round.balance.has_given_up
}

// Orders the branches so that the first answer is a good one. Projects with something to lose come
// first, which makes a search that's cut short err toward leaving them alone.
fn Round.arrange(edit self, menus: [List<Size>]) {
  for at, menu in menus {
    branch = @branch(at, menu)
    @branches.push(branch)
  }

  @branches.sort_by(branch => (not branch.has_stake, -branch.promise))

  @ceilings = List.filled(@branches.size + 1, Score {})
  for at, branch in reverse @branches {
    top = @score_of(branch.candidate, branch.top())
    @ceilings[at] = @ceilings[at + 1].plus(top)
  }
}

// Leaves out the choices that don't fit even if no other candidate gets more.
fn Round.branch(edit self, candidate: Size, menu: [Size]) -> Branch {
  fullness_before = @balance.fullness()
  var fitting = List<Size>(), room = 0.0
  for pick in menu {
    if not @try_switch(candidate, pick) { break }
    fitting.push(pick)
    room = @balance.fullness() - fullness_before
  }

  @switch(candidate, menu[0])

  (low, top) = (@score_of(candidate, menu[0]), @score_of(candidate, fitting[fitting.size - 1]))
  gain = top.closed_in - low.closed_in + top.toward_closing - low.toward_closing
  has_stake = @score_of(candidate, @candidates[candidate].current) > low
  Branch { candidate, menu: fitting, has_stake, promise: F64(gain) / (room + F64.epsilon()) }
}

// Decides the branches from `depth` on. Returns false if it ran out of effort.
// allow(may-not-terminate): each call goes one branch deeper, and there is one for each project.
fn Round.explore(edit self, depth: Size, score: Score) -> Bool {
  if depth == @branches.size {
    @keep_if_better(score)
    return true
  }

  candidate = @branches[depth].candidate
  for position in reverse 0..@branches[depth].menu.size {
    pick = @branches[depth].menu[position]
    with_pick = score.plus(@score_of(candidate, pick))
    if with_pick.plus(@ceilings[depth + 1]) <= @best_score { break }

    @visits += 1
    if @work() > @effort { return false }
    if @try_switch(candidate, pick) and not @explore(depth + 1, with_pick) { return false }
  }

  @switch(candidate, @branches[depth].menu[0])
  true
}

// An `explore` that's cut short never goes back to its first decisions. So this lets each branch in
// turn go first, and rebuilds as much of the best answer as fits around it.
fn Round.promote_each(edit self) {
  branches = copy @branches
  for first in branches {
    if @work() > 2 * @effort { return }
    if @best_picks[first.candidate] >= first.top() { continue }

    for branch in branches { @switch(branch.candidate, branch.menu[0]) }
    @raise(first, first.top())
    @fill_up(branches)
  }
}

// The best answer so far may pay for one project's extra stages with another's current ones. So
// this rebuilds it with the current stages ahead of the extras, however much effort has been spent.
fn Round.give_back(edit self) {
  branches = copy @branches
  if branches.all(branch => @best_picks[branch.candidate] >= @current(branch)) { return }

  for at, candidate in @candidates { @switch(at, candidate.without_extras(@best_picks[at])) }
  for branch in branches { @raise(branch, @current(branch)) }
  @fill_up(branches)
}

// Adds as much of the best answer as fits and then whatever else does, and keeps that if it's
// better.
fn Round.fill_up(edit self, branches: [Branch]) {
  for branch in branches { @raise(branch, @best_picks[branch.candidate]) }
  for branch in branches { @raise(branch, branch.top()) }

  var score = Score {}
  for candidate, pick in @picks { score = score.plus(@score_of(candidate, pick)) }
  @keep_if_better(score)
}

// Moves up a branch's menu, as far toward `limit` as fits.
fn Round.raise(edit self, branch: Branch, limit: Size) {
  for pick in branch.menu {
    was = @picks[branch.candidate]
    if pick <= was or pick > limit { continue }
    if not @try_switch(branch.candidate, pick) { return @switch(branch.candidate, was) }
  }
}

fn Round.keep_if_better(edit self, score: Score) {
  if score > @best_score { (@best_score, @best_picks) = (score, @picks) }
}

fn Round.current(self, branch: Branch) -> Size { @candidates[branch.candidate].current }

fn Round.work(self) -> Int { @visits + @balance.work(@draws) }

fn Round.score_of(self, candidate: Size, pick: Size) -> Score {
  @goal.judge(@candidates[candidate].choices[pick])
}

// Changes a pick, if the new one fits.
fn Round.try_switch(edit self, candidate: Size, pick: Size) -> Bool {
  @count_draws(candidate, pick)
  if @picks[candidate] == pick { return true }
  choices = @candidates[candidate].choices
  fits = @balance.try_exchange(choices[@picks[candidate]].demand, choices[pick].demand)
  if fits { @picks[candidate] = pick }
  fits
}

// The answer depends on where the search is cut short, so shortcuts in the balance aren't counted.
fn Round.count_draws(edit self, candidate: Size, pick: Size) {
  was = replace(edit @tried[candidate], pick)
  choices = @candidates[candidate].choices
  if was != pick {
    @draws += choices[was].demand.draws.size + choices[pick].demand.draws.size
  }
}

fn Round.switch(edit self, candidate: Size, pick: Size) {
  @count_draws(candidate, pick)
  if @picks[candidate] == pick { return }
  choices = @candidates[candidate].choices
  @balance.exchange(choices[@picks[candidate]].demand, choices[pick].demand)
  @picks[candidate] = pick
}
