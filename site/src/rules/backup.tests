import ./plain_model { Step, after_steps }

test "a backup of any planner's work is restored" (steps: List<Step>) {
  saved = json.encode(after_steps(steps))
  expect restore_file(saved).map(work => json.encode(work)) == saved
}
