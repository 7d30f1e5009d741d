import ./samples { policy_of }

test "a policy that makes no sense has a flaw" {
  sound = Trigger { stage: :warning, measure: :fullness, below: 50 }
  expect policy_of([sound]).flaw() is none
  expect policy_of([Trigger { ..sound, stage: :normal }]).flaw() == :normal_trigger
  expect policy_of([Trigger { ..sound, below: 95.01 }]).flaw() == :unreachable_recovery
  expect policy_of([Trigger { ..sound, months: [4] }]).flaw() == :uncovered_month
}
