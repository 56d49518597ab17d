// What a change does to a mode. It follows GNU chmod.

import ./modes { Class, Mode, execute_bits, read_bits, write_bits }

// The creation mask. An action that names no class leaves these bits out.
pub type Mask = u16 where it <= 0o777

pub const set_id_bits: Mode = 0o6000
pub const sticky_bit: Mode = 0o1000
pub const all_bits: Mode = 0o7777

// The classes that are named before an operator.
pub data Who { owner: Bool = false, group: Bool = false, others: Bool = false }

pub table Operator | sign: Str {
  add              | "+"
  remove           | "-"
  set              | "="
}

// The letters r, w, x, X, s and t.
pub data Letters {
  read: Bool = false,
  write: Bool = false,
  execute: Bool = false,
  capital_x: Bool = false,
  set_id: Bool = false,
  sticky: Bool = false,
}

// One operator, with what's on each side of it. The clause u+r-w has two actions.
pub type Action =
  | letters(Who, Operator, Letters)  // u+rwX
  | like(Who, Operator, Class)       // g=u
  | digits(Operator, Mode)           // +111

// All that an action's result depends on, apart from the mode that it starts from.
pub data Context { is_directory: Bool, mask: Mask }

fn bits_if(condition: Bool, bits: Mode) -> Mode {
  if condition { bits } else { 0 }
}

// Returns none for digits, which can't follow a class.
pub fn Action.who(self) -> Who? {
  match self {
    :letters(who, _, _) | :like(who, _, _) => who
    :digits(_, _) => none
  }
}

pub fn Who.only(class: Class) -> Who {
  Who { owner: class is :owner, group: class is :group, others: class is :others }
}

pub fn Who.has(self, class: Class) -> Bool { (@bits() & class.bits) != 0 }

pub fn Who.is_empty(self) -> Bool { not (@owner or @group or @others) }

pub fn Who.is_everyone(self) -> Bool { @owner and @group and @others }

pub fn Who.bits(self) -> Mode {
  bits_if(@owner, Class.owner.bits)
    | bits_if(@group, Class.group.bits)
    | bits_if(@others, Class.others.bits)
}

// Naming no class stands for all of them, but within the creation mask.
pub fn Who.reach(self) -> Mode {
  if @is_empty() { all_bits } else { @bits() }
}

pub fn Who.held_back(self, mask: Mask) -> Mode { bits_if(@is_empty(), mask) }

// The letters for each permission that any class has in `bits`.
pub fn Letters.of_bits(bits: Mode) -> Letters {
  Letters {
    read: (bits & read_bits) != 0,
    write: (bits & write_bits) != 0,
    execute: (bits & execute_bits) != 0,
    set_id: (bits & set_id_bits) != 0,
    sticky: (bits & sticky_bit) != 0,
  }
}

// The bits that the letters always stand for, in all three classes. That leaves out X.
pub fn Letters.bits(self) -> Mode {
  bits_if(@read, read_bits)
    | bits_if(@write, write_bits)
    | bits_if(@execute, execute_bits)
    | bits_if(@set_id, set_id_bits)
    | bits_if(@sticky, sticky_bit)
}

// Gives all three classes the read, write and execute bits that `source` has.
pub fn spread(mode: Mode, source: Class) -> Mode {
  own = mode & source.bits
  bits_if((own & read_bits) != 0, read_bits)
    | bits_if((own & write_bits) != 0, write_bits)
    | bits_if((own & execute_bits) != 0, execute_bits)
}

// Adds or removes `bits`, or for `=` puts them in place of the bits in `replaced`.
fn operate(operator: Operator, mode: Mode, bits: Mode, replaced: Mode) -> Mode {
  match operator {
    :add => mode | bits
    :remove => mode & ~bits
    :set => (mode & ~replaced) | bits
  }
}

// Returns the mode that `action` leaves on a file that had `mode`.
pub fn apply(action: Action, mode: Mode, context: Context) -> Mode {
  match action {
    :letters(who, operator, letters) => {
      is_executable = context.is_directory or (mode & execute_bits) != 0
      bits = letters.bits() | bits_if(letters.capital_x and is_executable, execute_bits)
      apply_to_classes(who, operator, bits, mode, context)
    }
    :like(who, operator, source) =>
      apply_to_classes(who, operator, spread(mode, source), mode, context)
    :digits(operator, bits) => operate(operator, mode, bits, all_bits)
  }
}

fn apply_to_classes(
  who: Who,
  operator: Operator,
  bits: Mode,
  mode: Mode,
  context: Context,
) -> Mode {
  // With no class named, `=` still clears the bits that the mask stops it from setting.
  named = who.reach()
  kept = bits_if(context.is_directory, set_id_bits)
  operate(operator, mode, bits & named & ~who.held_back(context.mask), named & ~kept)
}

// The mode after each action of `chain` in turn.
pub spec fn outcome(chain: [Action], mode: Mode, context: Context) -> Mode {
  last = chain.last() else return mode
  apply(last, outcome(chain[..chain.size - 1], mode, context), context)
}

pub fn apply_all(chain: [Action], mode: Mode, context: Context) -> Mode {
  claim result == outcome(chain, mode, context)

  var current = mode
  for action in chain { current = apply(action, current, context) }

  current
}

// An action in a script, with the creation mask that was in force for it.
pub data Step { action: Action, mask: Mask }

// The mode after each of `steps` in turn.
pub spec fn outcome_of_steps(steps: [Step], mode: Mode, is_directory: Bool) -> Mode {
  last = steps.last() else return mode
  before = outcome_of_steps(steps[..steps.size - 1], mode, is_directory)
  apply(last.action, before, Context { is_directory, mask: last.mask })
}

pub fn apply_steps(steps: [Step], mode: Mode, is_directory: Bool) -> Mode {
  claim result == outcome_of_steps(steps, mode, is_directory)

  var current = mode
  for step in steps {
    current = apply(step.action, current, Context { is_directory, mask: step.mask })
  }

  current
}

// chmod's rules, for one of the twelve bits. It shares no helper with `apply`, so keep them apart.
pub spec fn is_set_after(action: Action, bit: Mode, mode: Mode, context: Context) -> Bool {
  was_set = (mode & bit) != 0
  match action {
    :digits(operator, _) => is_set_by(operator, was_set, asks_for(action, bit, mode, context))
    :letters(who, operator, _) | :like(who, operator, _) => {
      names_none = who == Who {}
      is_named = (who.owner and (bit & 0o4700) != 0)
        or (who.group and (bit & 0o2070) != 0)
        or (who.others and (bit & 0o1007) != 0)
      if not is_named and not names_none { return was_set }
      if operator is :set and was_set and context.is_directory and (bit & 0o6000) != 0 {
        return true
      }

      is_masked = names_none and (context.mask & bit) != 0
      is_set_by(operator, was_set, asks_for(action, bit, mode, context) and not is_masked)
    }
  }
}

spec fn is_set_by(operator: Operator, was_set: Bool, is_asked: Bool) -> Bool {
  match operator {
    :add => was_set or is_asked
    :remove => was_set and not is_asked
    :set => is_asked
  }
}

// Whether what follows the operator stands for `bit`.
spec fn asks_for(action: Action, bit: Mode, mode: Mode, context: Context) -> Bool {
  match action {
    :digits(_, bits) => (bits & bit) != 0
    :letters(_, _, letters) => match bit {
      0o400 | 0o040 | 0o004 => letters.read
      0o200 | 0o020 | 0o002 => letters.write
      0o100 | 0o010 | 0o001 =>
        letters.execute or (letters.capital_x and (context.is_directory or (mode & 0o111) != 0))
      0o4000 | 0o2000 => letters.set_id
      else => letters.sticky
    }
    :like(_, _, source) => {
      digit = match source {
        :owner => mode >> 6
        :group => mode >> 3
        :others => mode
      }

      match bit {
        0o400 | 0o040 | 0o004 => (digit & 4) != 0
        0o200 | 0o020 | 0o002 => (digit & 2) != 0
        0o100 | 0o010 | 0o001 => (digit & 1) != 0
        else => false
      }
    }
  }
}

// An action sets or clears each bit just as those rules say.
pub proof fn every_bit_follows_the_rules(action: Action, bit: Mode, mode: Mode, context: Context) {
  require bit is 0o4000 | 0o2000 | 0o1000 | 0o400 | 0o200 | 0o100 | 0o40 | 0o20 | 0o10 | 4 | 2 | 1

  claim ((apply(action, mode, context) & bit) != 0) == is_set_after(action, bit, mode, context)
}

// X is x on a directory or a file with an execute bit, and nothing on any other file.
pub proof fn capital_x_is_conditional(
  who: Who,
  operator: Operator,
  letters: Letters,
  mode: Mode,
  context: Context,
) {
  require letters.capital_x and not letters.execute

  spec execute = context.is_directory or (mode & 0o111) != 0
  claim apply(:letters(who, operator, letters), mode, context) == apply(
    :letters(who, operator, Letters { ..letters, capital_x: false, execute }),
    mode,
    context,
  )
}

// Whether an action asks for execute outright, by a small x or by an odd digit.
pub spec fn asks_for_execute(action: Action) -> Bool {
  match action {
    :letters(_, operator, letters) => operator is not :remove and letters.execute
    :like(_, _, _) => false
    :digits(operator, bits) => operator is not :remove and (bits & 0o111) != 0
  }
}

// No mix of capital Xs and copies, however long, turns a plain file into a program.
pub proof fn plain_files_stay_plain(chain: [Action], mode: Mode, context: Context) {
  require not context.is_directory and (mode & 0o111) == 0
  require every action in chain { not asks_for_execute(action) }

  claim (outcome(chain, mode, context) & 0o111) == 0

  if chain.size > 0 {
    plain_files_stay_plain(chain[..chain.size - 1], mode, context)
  }
}

// An action leaves alone the classes that it doesn't name. If it names none, it grants nothing
// that's in the mask.
pub proof fn nothing_unasked_changes(action: Action, mode: Mode, context: Context) {
  spec after = apply(action, mode, context)
  claim if action is :letters(who, _, _) | :like(who, _, _) {
    if who.owner or who.group or who.others {
      (who.owner or ((after ^ mode) & 0o4700) == 0)
        and (who.group or ((after ^ mode) & 0o2070) == 0)
        and (who.others or ((after ^ mode) & 0o1007) == 0)
    } else {
      (after & ~mode & context.mask) == 0
    }
  }
}
