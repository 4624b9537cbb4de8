// Devices with a patience of 1 that run in step match a network, round for round.
import random
import ../helpers/plans { Plan, Settings, some_plans }
import ../helpers/swarms { Swarm, readings }
import ../helpers/trials { Event, Trial, random_event, random_line, random_tile }

data Twins { trial: Trial, swarm: Swarm = Swarm {} }

fn Twins.apply(edit self, event: Event, edit rng: random.Rng) {
  was_settled = @trial.wall.is_settled()
  @trial.apply(event)
  has_changed = @swarm.follow(@trial, event, edit rng)
  if event is :round { expect has_changed == not was_settled }
  for id, device in @swarm.devices { expect readings(@trial, device) == @trial.readings(id) }
}

// A user can read only the paint that's shown, so each paint of a plan has its turn.
fn twins_showing_any_paint(take plan: Plan, edit rng: random.Rng) -> Twins {
  fields = Trial.new(plan).fields
  paints = List.filled_by(plan.size, at => at).filter(at => fields[at] is :paint(_))
  look = rng.choice(paints) else panic("a plan needs a paint")
  Twins { trial: Trial.new(plan + [:overlay(look, look)]) }
}

test "devices in step match a network in every field, through any changes" (
  settings: Settings,
  seed: u32,
) {
  var rng = random.new(seed)
  for plan in some_plans(settings, edit rng) {
    var twins = twins_showing_any_paint(plan, edit rng)
    for event in random_line(edit rng) { twins.apply(event, edit rng) }
    for _ in 0..60 {
      event = random_event(edit rng)
      twins.apply(event, edit rng)

      // A restart: the same id comes back at once, with no ticks.
      if event is :remove(id) and rng.below(2) == 0 {
        twins.apply(:put(id, random_tile(edit rng)), edit rng)
        twins.apply(:link(id, id + 1), edit rng)
      }
    }

    while not twins.trial.wall.is_settled() { twins.apply(:round, edit rng) }
    twins.apply(:round, edit rng)
  }
}
