// Draws the candidates for one suggestion, and judges each from its own branch.

import random { Rng }
import ./axis { Position }
import ./branch { Branch }
import ./fit
import ./frame { Frame }
import ./history { History }
import ./parzen { Parzen }
import ./space { Space }
import ./unit_cube
import ./view { View, ranked_density }

// The counts say how many trials have this very configuration.
pub data Candidate {
  positions: List<Position>,
  merit: F64,
  pending_repeats: Size,
  finished_repeats: Size,
}

pub fn Candidate.is_repeat(self) -> Bool { @pending_repeats + @finished_repeats > 0 }

// Laying out the history is slow, so `views` keeps one for each frame that a candidate was in.
pub type Sampler<C: Owned + Copy + Equal> {
  pub readonly space: read Space<C>,
  pub readonly history: read History<C>,
  views: List<View>,
} where views.all(view => view.suits(space, history))

pub fn Sampler.new(space: read Space<C>, history: read History<C>) -> Sampler<C> {
  Sampler { space, history, views: [] }
}

// Draws each candidate near a good trial, or now and then from the prior. If there's a branch,
// they're all held to it.
pub fn Sampler.draw_near_good(
  edit self,
  count: Size,
  branch: Branch?,
  edit rng: Rng,
) -> List<Candidate> {
  require not @history.is_random()

  claim result.size == count
  claim result.all(each => each.positions.size == @space.settings.size)

  // The branch isn't known until it's drawn, so this is over the settings' whole ranges.
  whole = Frame.whole()
  source = ranked_density(
    whole.axes(@space),
    @history.good.map(config => whole.nearest_point(@space, config)),
  )
  var candidates = List<Candidate>()
  for _ in 0..count {
    sample = source.sample(edit rng)
    held = held_to(branch, sample.positions)
    view = @views[@find_view(held)]

    // The same value is elsewhere on an axis that a limit cuts, so that's drawn again near the same
    // trial. Both densities have a point for each good trial, in the history's order.
    drawn = List.filled_by(held.size, at => match sample.near {
      some(rank) if view.frame.cuts.has(at) and not sample.is_uniform[at] =>
        view.better.sample_near(rank, at, edit rng)
      else => held[at]
    })

    candidates.push(settle(@space, view, drawn, sample.is_uniform, edit rng))
  }

  candidates
}

pub fn Sampler.draw_anywhere(
  edit self,
  count: Size,
  branch: Branch?,
  edit rng: Rng,
) -> List<Candidate> {
  claim result.size == count
  claim result.all(each => each.positions.size == @space.settings.size)

  source = Parzen.uniform(Frame.whole().axes(@space))
  var candidates = List<Candidate>()
  for _ in 0..count {
    candidates.push(@candidate_at(held_to(branch, source.sample(edit rng).positions), edit rng))
  }

  candidates
}

// Takes positions that weren't drawn near any trial.
pub fn Sampler.candidate_at(edit self, take positions: List<Position>, edit rng: Rng) -> Candidate {
  require positions.size == @space.settings.size

  claim result.positions.size == @space.settings.size

  view = @views[@find_view(positions)]
  is_uniform = List.filled(positions.size, true)
  settle(@space, view, positions, is_uniform, edit rng)
}

// Returns the index of the view from these positions' branch, and adds it if it's new.
fn Sampler.find_view(edit self, positions: [Position]) -> Size {
  require positions.size == @space.settings.size

  claim result < @views.size

  frame = Frame.at(@space, positions)
  if @views.find_where(view => view.frame == frame) is some(index) { return index }
  @views.push(View.new(@space, @history, frame))
  @views.size - 1
}

fn held_to(branch: Branch?, positions: [Position]) -> List<Position> {
  claim result.size == positions.size

  if branch is some(picked) { picked.hold(positions) } else { copy positions }
}

// Moves a draw within the limits, and judges it where it lands.
fn settle<C: Owned + Copy + Equal>(
  space: Space<C>,
  view: View,
  take drawn: List<Position>,
  is_uniform: [Bool],
  edit rng: Rng,
) -> Candidate {
  require drawn.size == space.settings.size and is_uniform.size == space.settings.size
  require view.axes.size == space.settings.size

  claim result.positions.size == space.settings.size

  positions = fit.within_limits(space, drawn, is_uniform, edit rng)
  at = view.frame.nearest_point(space, unit_cube.config_at(space, positions))
  Candidate {
    positions,
    merit: view.merit_of(at),
    pending_repeats: view.pending.count(other => other == at),
    finished_repeats: view.good.count(other => other == at) + view.poor.count(other => other == at),
  }
}
