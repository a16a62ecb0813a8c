// What a worker is told when a screen can't be moved, whether alone or with the rest of its design.
import json { Json }
import ./holds { Hold }
import ./screens { Screen }
import ./stages { Refusal, Stage }

// This has the fields of any other error, and the facts that explain it.
pub data Refused is Json {
  error: Literal,
  code: Literal,
  stage: Stage,
  next_stage: Stage,
  ready_at: Moment?,
  held_by: List<Hold>?,
}

pub spec fn gives_reason(refused: Refused, refusal: Refusal) -> Bool {
  match refusal {
    :wrong_stage => refused.code == "wrong_stage" and refused.ready_at is none
    :still_drying(at) => refused.code == "still_drying" and refused.ready_at == at
    :held => refused.code == "held" and refused.ready_at is none
  }
}

fn Refused.new(screen: Screen, code: Literal, message: Literal) -> Refused {
  stage = screen.condition.stage
  Refused { error: message, code, stage, next_stage: stage.next(), ready_at: none, held_by: none }
}

pub fn explain(refusal: Refusal, screen: Screen, take held_by: List<Hold>) -> Refused {
  refused = match refusal {
    :wrong_stage => Refused(screen, "wrong_stage", "That isn't the screen's next stage.")
    :still_drying(_) => Refused(screen, "still_drying", "The screen hasn't had its drying time.")
    :held => Refused(screen, "held", "A reorder for the screen's design is pending.")
  }

  ready_at = if refusal is :still_drying(at) { some(at) } else { none }
  Refused { ..refused, ready_at, held_by: unless_empty(held_by) }
}

// For a reclaim that nothing else stops, so the screen is dry and isn't held.
pub fn wrong_design(screen: Screen) -> Refused {
  Refused(screen, "wrong_design", "The screen has another design.")
}

// A reply leaves out a list that would be empty.
pub fn unless_empty<T>(take items: List<T>) -> List<T>? {
  if items.is_empty() { none } else { items }
}

pub spec fn lists_exactly<T: Exact + Equal>(shown: List<T>?, items: [T]) -> Bool {
  if shown is some(list) { list == items and not items.is_empty() } else { items.is_empty() }
}
