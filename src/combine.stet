// Writes steps that ran under several creation masks as one expression, for just one mask.

import ./actions { Action, Letters, Mask, Step, Who }
import ./collapse
import ./effects { has_effect_of, stands_for }
import ./grammar
import ./modes { Class }
import ./rewrites

// `change` is the text of a valid change that does, under `mask`, all that `steps` do.
pub spec fn does_the_same(change: [u8], mask: Mask, steps: [Step]) -> Bool {
  grammar.meaning(change) is some(meant) and stands_for(meant, mask, steps)
}

// Returns none if it finds no expression that does the same under `mask`.
pub fn expression(steps: [Step], mask: Mask) -> Text? {
  claim if result is some(text) {
    does_the_same(text, mask, steps) and collapse.has_no_useless_clause(text, :only(mask))
  }

  chain = try restated(steps, mask)
  collapse.expression(collapse.collapse(chain, :only(mask)), :only(mask))
}

// The chain is only proposed by the functions below, and is checked here.
fn restated(steps: [Step], mask: Mask) -> List<Action>? {
  claim if result is some(chain) { stands_for(chain, mask, steps) }

  chain = steps.flat_map(step => restate(step, mask))
  if has_effect_of(chain, mask, steps) { chain } else { none }
}

fn restate(step: Step, mask: Mask) -> List<Action> {
  if step.mask == mask or has_effect_of([step.action], mask, [step]) { return [step.action] }
  by_class(step)
}

// Names each class in an action of its own, with just what the step's mask lets through.
fn by_class(step: Step) -> List<Action> {
  Class.all.sorted_by(class => goes_last(step, class)).flat_map(class => for_class(step, class))
}

// A class has to wait if changing it would alter what the others see: the bits that they copy, or
// an execute bit that their X looks for.
fn goes_last(step: Step, class: Class) -> Bool {
  if step.action is :like(_, _, source) { return class == source }
  (step.mask & class.bits & modes.execute_bits) != 0
}

fn for_class(step: Step, class: Class) -> List<Action> {
  who = Who.only(class)
  held = Letters.of_bits(step.mask & class.bits)
  allowed = Letters.of_bits(~step.mask & 0o777 & class.bits)
  match step.action {
    :letters(_, operator, letters) => [
      :letters(who, operator, rewrites.without(letters, Letters {
        ..held,
        capital_x: held.execute,
      })),
    ]
    :like(_, operator, source) if held == Letters {} => [:like(who, operator, source)]
    :like(_, operator, _) if allowed == Letters {} => [:letters(who, operator, allowed)]
    :like(_, :set, source) => [:like(who, :set, source), :letters(who, :remove, held)]
    :like(_, :remove, source) if source == class => [:letters(who, :remove, allowed)]
    else => []
  }
}
