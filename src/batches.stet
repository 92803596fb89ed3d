// One batch of cooked meals. Other modules can't write its counts.
import server/store
import ./diets { Diet }
import ./orders { Need }
import ./rejection { Rejection }
import ./terms { Count, Mealtime, Name, Portions, Reference }

// What a kitchen called in. Every portion meets all of the diet's labels.
pub data Offer { mealtime: Mealtime, diet: Diet, portions: Portions }

pub fn Offer.can_fill(self, need: Need) -> Bool {
  @mealtime == need.mealtime and @diet.suits(need.diet)
}

pub type Batch {
  pub readonly kitchen: Name,
  pub readonly reference: Reference,
  pub readonly offer: Offer,
  pub readonly ready: Count,
  pub readonly loaded: Count = 0,
  pub readonly discarded: Count = 0,
}
  claim @ready + @loaded + @discarded == @offer.portions

pub Batch is store.Row

pub fn Batch.new(kitchen: Name, reference: Reference, offer: Offer) -> Batch {
  claim result.offer == offer and result.ready == offer.portions

  Batch { kitchen, reference, offer, ready: offer.portions }
}

// Discards ready portions until `total` have been discarded. Since it takes a total, a repeat
// changes nothing.
pub fn Batch.discard_up_to(edit self, total: Count) {
  claim succeeds == (old @discarded <= total <= old @discarded + old @ready)
  claim if succeeds { @discarded == total } else { identical(self, old self) }
  claim @loaded == old @loaded and @offer == old @offer

  if total < @discarded { fail Rejection.conflict }
  if total - @discarded > @ready { fail Rejection.over }
  @ready -= total - @discarded
  @discarded = total
}

pub fn Batch.hand_over(edit self, portions: Portions) {
  require portions <= @ready

  @ready -= portions
  @loaded += portions
}
