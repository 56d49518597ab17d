// Writes steps that ran under several creation masks as one expression, for just one mask.

import ./actions { Action, Letters, Mask, Step, Who }
import ./collapse
import ./effects { has_effect_of, stands_for }
import ./grammar
import ./modes { Class, Mode }
import ./rewrites

// `change` is the text of a valid change that does, under `mask`, all that `steps` do, and no less
// of it would.
pub spec fn is_expression_for(change: [u8], mask: Mask, steps: [Step]) -> Bool {
  grammar.meaning(change) is some(meant)
    and stands_for(meant, mask, steps)
    and collapse.has_no_useless_clause(change, :only(mask))
}

// Returns none if it finds no expression that does the same under `mask`.
pub fn expression(steps: [Step], mask: Mask) -> Text? {
  claim if result is some(text) { is_expression_for(text, mask, steps) }

  // It always finds one if the mask never changed.
  claim if every step in steps { step.mask == mask } { result is not none }

  chain = try restated(steps, mask)
  collapse.expression(collapse.collapse(chain, :only(mask)), :only(mask))
}

// No named class can add or remove a copy in just some of its bits, as `+u` does to the group under
// the mask 027. The steps around it may still make one of these do the same.
type Guess =
  | whole_class     // Copy the bits that were held back too.
  | nothing         // Copy none of them.
  | no_class        // Leave it to the expression's own mask, by naming no class.
  | cleared_source  // First clear those bits where they're copied from.

// Each chain is only a proposal, and is checked here.
fn restated(steps: [Step], mask: Mask) -> List<Action>? {
  claim if result is some(chain) { stands_for(chain, mask, steps) }
  claim if every step in steps { step.mask == mask } { result is not none }

  if steps.all(step => step.mask == mask) {
    proof one_mask_needs_no_restating(steps, mask)
    return steps.map(step => step.action)
  }

  for guess in Guess.all {
    chain = steps.flat_map(step => restate(step, mask, guess))
    if has_effect_of(chain, mask, steps) { return chain }

    mended = chain + settled_bits(steps)
    if has_effect_of(mended, mask, steps) { return mended }
  }

  none
}

proof fn one_mask_needs_no_restating(steps: [Step], mask: Mask) {
  require every step in steps { step.mask == mask }

  claim stands_for(steps.map(step => step.action), mask, steps)

  if steps.size > 0 { one_mask_needs_no_restating(steps[..steps.size - 1], mask) }
}

// Adds the permissions that `steps` always leave, and removes those that they never do.
fn settled_bits(steps: [Step]) -> List<Action> {
  var always_set: Mode = 0o777, always_clear: Mode = 0o777
  for mode in effects.sample_outcomes(steps) {
    always_set &= mode
    always_clear &= ~mode
  }

  Class.all.flat_map(class => [
    Action.letters(Who.only(class), :add, Letters.of_bits(always_set & class.bits)),
    Action.letters(Who.only(class), :remove, Letters.of_bits(always_clear & class.bits)),
  ])
}

// Actions that do the work of `step` under `mask`. It only falls back on `guess` if it finds none.
fn restate(step: Step, mask: Mask, guess: Guess) -> List<Action> {
  if step.mask == mask or has_effect_of([step.action], mask, [step]) { return [step.action] }

  Guess.all
      .map(each => by_class(step, each))
      .first_where(chain => has_effect_of(chain, mask, [step]))
    else by_class(step, guess)
}

// Gives each class an action of its own, with just what the step's mask lets through.
fn by_class(step: Step, guess: Guess) -> List<Action> {
  var chain = List<Action>()
  for class in Class.all.sorted_by(class => goes_last(step, class)) {
    if guess is :no_class and step.action is :like(_, _, source) and source == class {
      chain.push(step.action)
    }

    chain.append(for_class(step, class, guess))
  }

  chain
}

// A class has to wait if changing it would alter what the others see: the bits that they copy, or
// an execute bit that their X looks for.
fn goes_last(step: Step, class: Class) -> Bool {
  if step.action is :like(_, _, source) { return class == source }
  (step.mask & class.bits & modes.execute_bits) != 0
}

fn for_class(step: Step, class: Class, guess: Guess) -> List<Action> {
  who = Who.only(class)
  held = Letters.of_bits(step.mask & class.bits)
  allowed = Letters.of_bits(~step.mask & 0o777 & class.bits)
  match step.action {
    :letters(_, operator, letters) => [
      :letters(who, operator, rewrites.without(letters, Letters {
        ..held,
        capital_x: held.execute,
      })),
    ]
    :like(_, operator, source) if held == Letters {} => [:like(who, operator, source)]
    :like(_, operator, _) if allowed == Letters {} => [:letters(who, operator, allowed)]
    :like(_, :set, source) => [:like(who, :set, source), :letters(who, :remove, held)]
    :like(_, operator, source) if source == class => if operator is :remove {
      [:letters(who, :remove, allowed)]
    } else {
      []
    }
    :like(_, operator, source) => match guess {
      :whole_class => [:like(who, operator, source)]
      :nothing | :no_class => []
      :cleared_source => [:letters(Who.only(source), :remove, held), :like(who, operator, source)]
    }
    :digits(_, _) => panic("digits do the same under every mask")
  }
}
