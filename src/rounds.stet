// A vehicle is loaded in three rounds, until it's full.
import ./batches { Offer }
import ./diets { Diet }
import ./orders { Need }

pub type Round =
  | dietary  // Special meals go to those who can eat nothing else.
  | regular  // Regular food goes to regular orders.
  | spare    // The special meals that are left go to regular orders.

pub fn Round.takes(self, cooked: Diet) -> Bool { cooked.is_regular() == (self is :regular) }

pub fn Round.serves(self, needed: Diet) -> Bool { needed.is_regular() == (self is not :dietary) }

// Whether a batch is shared with an order in this round.
pub fn Round.offers(self, offer: Offer, need: Need) -> Bool {
  @serves(need.diet) and offer.can_fill(need)
}
