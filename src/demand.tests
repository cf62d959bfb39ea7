import ./broadcasts { random_scenario }

test "a quality is given up before a costlier one only to reach one at least as costly below it" (
  seed: Int,
) {
  plan = random_scenario(seed).plan
  demands = plan.qualities.map(quality => Demand(plan, quality))
  optional = ranking(plan).filter(id => not plan.qualities[id].is_basic)
  for at, id in optional {
    channel = plan.qualities[id].channel
    own_and_below =
      optional.filter(other => other <= id and plan.qualities[other].channel == channel)
    for kept in optional[..at] {
      expect plan.qualities[kept].channel != channel or kept < id
      if demands[kept].priority == demands[id].priority {
        expect own_and_below.any(other => demands[other].load >= demands[kept].load)
      }
    }
  }
}
