// Lemmas for the claims on `recommend`.
part of recommendation

proof fn one_day_follows_the_rules(facts: Facts, evidence: [Evidence], day: Int, after: Stage) {
  require 0 <= day < evidence.size
  require every i, each in evidence { facts.shows(i, each) }
  require stages.obeys_rules(evidence, day, facts.policy.recovery_days, facts.stage(day - 1), after)
  claim after == facts.stage(day)

  prove every stage: Stage {
    stages.has_recovered(evidence, day, facts.policy.recovery_days, stage)
      == facts.has_recovered(day, stage)
  }

  prove facts.shows(day, evidence[day])
  prove facts.is_enough(day, facts.stage(day - 1), after)
  prove every stage: Stage {
    if facts.is_enough(day, facts.stage(day - 1), stage) { Int(after) <= Int(stage) }
  }
}

proof fn a_replay_follows_the_rules(
  facts: Facts,
  evidence: [Evidence],
  replayed: [Stage],
  count: Int,
) {
  require 0 <= count <= evidence.size and replayed.size == evidence.size
  require every i, each in evidence { facts.shows(i, each) }
  require every day, stage in replayed {
    stages.obeys_rules(
      evidence,
      day,
      facts.policy.recovery_days,
      stages.stage_before(replayed, day),
      stage,
    )
  }

  claim every day in 0..count { replayed[day] == facts.stage(day) }

  if count > 0 {
    a_replay_follows_the_rules(facts, evidence, replayed, count - 1)
    one_day_follows_the_rules(facts, evidence, count - 1, replayed[count - 1])
  }
}
