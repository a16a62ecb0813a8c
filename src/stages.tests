const noon = Moment.from_seconds(1_800_014_400)

fn since_noon(stage: Stage, drying_seconds: DryingSeconds) -> Condition {
  Condition { stage, moved_at: noon, drying_seconds }
}

test "a screen is ready at the very end of its drying time, and not before" {
  coated = since_noon(:coated, 3600)
  expect refusal(coated, false, :exposed, noon + 1h - 1us) == some(:still_drying(noon + 1h))
  expect refusal(coated, false, :exposed, noon + 1h) is none
}

test "a clock that's set back doesn't dry a screen" {
  expect refusal(since_noon(:coated, 60), false, :exposed, noon - 2h)
    == some(:still_drying(noon + 1m))
}

test "a new screen can be coated at once" {
  new = Condition { stage: :clean, moved_at: none, drying_seconds: 3600 }
  expect refusal(new, false, :coated, noon) is none
}

test "a reorder stops reclaiming, but not printing" {
  expect refusal(since_noon(:printed, 0), true, :clean, noon) == some(:held)
  expect refusal(since_noon(:printed, 0), true, :coated, noon) == some(:wrong_stage)
  expect refusal(since_noon(:exposed, 0), true, :printed, noon) is none
}
