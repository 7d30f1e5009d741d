// Which policy applies on a day.
part of triggers

// A zone's policies. `undated` applies until a change gives another.
pub data Plan { undated: Policy, changes: Changes = [] }

pub fn Plan.on(self, day: Date) -> read Policy {
  @changes.last_where(change => change.from_day <= day and change.policy is not none)?.policy
    else @undated
}

pub proof fn a_policy_applies_until_the_next(plan: Plan, day: Date) {
  claim if every change in plan.changes { change.policy is none or day < change.from_day } {
    plan.on(day) == plan.undated
  }

  claim every change in plan.changes {
    is_replaced = any next in plan.changes {
      next.policy is not none and change.from_day < next.from_day <= day
    }

    if change.policy is some(policy) and change.from_day <= day and not is_replaced {
      plan.on(day) == policy
    }
  }
}

pub fn Plan.has_change_on(self, day: Date) -> Bool {
  @changes.any(change => change.from_day == day)
}
