// Lets a test write actions and steps as chmod's changes.

import ./actions { Action, Mask, Step }
import ./syntax

pub fn actions_of(change: Str) -> List<Action> { syntax.actions_in(syntax.parse(change)) }

pub fn under(mask: Mask, change: Str) -> List<Step> {
  actions_of(change).map(action => Step { action, mask })
}
