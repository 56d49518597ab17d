// Decides whether two chains have the same effect, on every mode.
//
// It needn't try all 4,096 modes under all 512 masks. A mode is four columns of three bits: read,
// write, execute and special. What an action does to a column depends only on that column of the
// mode and of the mask, so eight samples, which give every column each of its values, are enough.

part proofs/effects

import ./actions { Action, Context, Mask, Step, apply_all, apply_steps, outcome, outcome_of_steps }
import ./modes { Mode }

// The creation masks under which two chains have to agree.
pub type Masks = every_mask | only(Mask)

// Unless a mask is given, the chains have to agree under every one.
pub fn masks_for(given_mask: Mask?) -> Masks {
  if given_mask is some(mask) { :only(mask) } else { :every_mask }
}

// In each of these, a class has all of its bits or none.
const sample_modes: [Mode; 8] = [0o0000, 0o7777, 0o4700, 0o2070, 0o1007, 0o6770, 0o5707, 0o3077]

pub spec fn Masks.include(self, mask: Mask) -> Bool {
  match self {
    :every_mask => true
    :only(given) => mask == given
  }
}

// The chains leave the same mode, whatever it was before, on a file and on a directory.
pub spec fn are_equivalent(a: [Action], b: [Action], masks: Masks) -> Bool {
  every mode: Mode {
    every context: Context {
      if masks.include(context.mask) { outcome(a, mode, context) == outcome(b, mode, context) }
    }
  }
}

pub fn have_same_effect(a: [Action], b: [Action], masks: Masks) -> Bool {
  claim result == are_equivalent(a, b, masks)

  proof samples_decide(a, b, masks)
  match masks {
    :every_mask => sample_modes.all(sample => agree_on_samples(a, b, sample & 0o777))
    :only(mask) => agree_on_samples(a, b, mask)
  }
}

fn agree_on_samples(a: [Action], b: [Action], mask: Mask) -> Bool {
  claim result == samples_agree(a, b, mask)

  file = Context { is_directory: false, mask }
  directory = Context { is_directory: true, mask }
  sample_modes.all(mode => {
    apply_all(a, mode, file) == apply_all(b, mode, file)
      and apply_all(a, mode, directory) == apply_all(b, mode, directory)
  })
}

// Under `mask`, `chain` leaves every mode as `steps` do under their own masks.
pub spec fn stands_for(chain: [Action], mask: Mask, steps: [Step]) -> Bool {
  every mode: Mode {
    every is_directory: Bool {
      outcome(chain, mode, Context { is_directory, mask })
        == outcome_of_steps(steps, mode, is_directory)
    }
  }
}

pub fn has_effect_of(chain: [Action], mask: Mask, steps: [Step]) -> Bool {
  claim result == stands_for(chain, mask, steps)

  proof samples_decide_for_steps(chain, mask, steps)
  file = Context { is_directory: false, mask }
  directory = Context { is_directory: true, mask }
  sample_modes.all(mode => {
    apply_all(chain, mode, file) == apply_steps(steps, mode, false)
      and apply_all(chain, mode, directory) == apply_steps(steps, mode, true)
  })
}

// A bit that's the same in all of these is the same whatever mode and kind `steps` start from.
pub fn sample_outcomes(steps: [Step]) -> List<Mode> {
  sample_modes.flat_map(mode => [apply_steps(steps, mode, false), apply_steps(steps, mode, true)])
}

// `chain` leaves every regular file with the mode `fixed`, whatever it had and whatever the mask.
pub spec fn always_leaves(chain: [Action], fixed: Mode) -> Bool {
  every mode: Mode {
    every mask: Mask {
      outcome(chain, mode, Context { is_directory: false, mask }) == fixed
    }
  }
}

// Returns the mode that `chain` gives every regular file under every mask, if there's just one.
pub fn fixed_mode(chain: [Action]) -> Mode? {
  claim if result is some(fixed) { always_leaves(chain, fixed) }
  claim if result is none {
    every fixed: Mode { not always_leaves(chain, fixed) }
  }

  fixed = apply_all(chain, 0, Context { is_directory: false, mask: 0 })
  for sample in sample_modes {
    context = Context { is_directory: false, mask: sample & 0o777 }
    if sample_modes.any(mode => apply_all(chain, mode, context) != fixed) { return none }
  }

  proof samples_decide_a_fixed_mode(chain, fixed)
  fixed
}
