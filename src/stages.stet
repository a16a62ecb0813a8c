// The stages that a screen goes through, and when it may move on. Nothing here reads the database
// or the clock.
import json { Json }
import sql { Row }

// To reclaim a screen is to move it from `printed` to `clean`.
pub type Stage = clean | coated | exposed | printed
pub Stage is Json
pub Stage is Row

pub table Stage.next(self) -> Stage {
  :clean   => :coated
  :coated  => :exposed
  :exposed => :printed
  :printed => :clean
}

// From none at all up to a year.
pub type DryingSeconds = Int where 0 <= it <= 366 * 24 * 60 * 60

// What decides whether a screen may move.
pub data Condition is Row {
  stage: Stage,
  moved_at: Moment?,              // It's none for a new screen, which has never been wet.
  drying_seconds: DryingSeconds,  // for the stage that it's in
}

// Returns when the screen will have had its drying time, or none if it already has.
pub fn Condition.drying_until(self, now: Moment) -> Moment? {
  since = try @moved_at
  needed = Duration.from_seconds(@drying_seconds)
  if now - since < needed { since + needed } else { none }
}

pub type Refusal = wrong_stage | still_drying(Moment) | held

spec fn is_one_step(from: Stage, to: Stage) -> Bool {
  (from is :clean and to is :coated)
    or (from is :coated and to is :exposed)
    or (from is :exposed and to is :printed)
    or (from is :printed and to is :clean)
}

claim every from: Stage {
  every to: Stage { (to == from.next()) == is_one_step(from, to) }
}

spec fn is_dry(screen: Condition, now: Moment) -> Bool {
  since = screen.moved_at else return true
  now.micros() - since.micros() >= screen.drying_seconds * 1_000_000
}

// Returns why the screen can't move to the stage `to`, or none if it can. `has_reorder` says
// whether a reorder for its design is pending.
pub fn refusal(screen: Condition, has_reorder: Bool, to: Stage, now: Moment) -> Refusal? {
  claim (result is none)
    == (is_one_step(screen.stage, to)
      and is_dry(screen, now)
      and not (to is :clean and has_reorder))

  // A move that comes too early is told the first moment at which the screen is dry.
  // Moments end some 18,000 years from now, and a later one can't be told.
  claim (result is some(:still_drying(_)))
    == (is_one_step(screen.stage, to) and not is_dry(screen, now))
  claim if result is some(:still_drying(ready_at)) {
    every other: Moment {
      if other.micros() < 1 << 59 { is_dry(screen, other) == (other >= ready_at) }
    }
  }

  // Each other refusal has one cause.
  claim (result is some(:wrong_stage)) == not is_one_step(screen.stage, to)
  claim (result is some(:held))
    == (screen.stage is :printed and to is :clean and is_dry(screen, now) and has_reorder)

  // The harms: a customer's stencil is washed out, or a reorder can't be printed because it holds
  // up its own screen.
  claim if has_reorder and screen.stage is :printed { result is not none }
  claim if result is some(:held) { has_reorder and screen.stage is :printed }

  if to != screen.stage.next() { return :wrong_stage }
  if screen.drying_until(now) is some(ready_at) { return :still_drying(ready_at) }
  if to == :clean and has_reorder { return :held }
  none
}

pub type WashStatus = washable | drying | held
pub WashStatus is Json

// What the reclaim queue says of a printed screen. One that's held may be drying too.
pub fn wash_status(screen: Condition, has_reorder: Bool, now: Moment) -> WashStatus {
  if has_reorder { return :held }
  if screen.drying_until(now) is none { :washable } else { :drying }
}
