// One order, and the ways that its portions move. Other modules can't write its counts.
import server/store
import ./diets { Diet }
import ./rejection { Rejection }
import ./terms { Count, Mealtime, Name, Portions, Reference }

// What a shelter asked for.
pub data Need { mealtime: Mealtime, diet: Diet, portions: Portions }

pub type Order {
  pub readonly shelter: Name,
  pub readonly reference: Reference,
  pub readonly need: Need,
  pub readonly waiting: Count,
  pub readonly traveling: Count = 0,
  pub readonly delivered: Count = 0,
  pub readonly canceled: Count = 0,
  pub readonly corrected_from: Diet? = none,  // The diet first sent, if `need` now has another.
}
  claim @waiting + @traveling + @delivered + @canceled == @need.portions

pub Order is store.Row

pub fn Order.new(shelter: Name, reference: Reference, need: Need) -> Order {
  claim result.need == need and result.waiting == need.portions

  Order { shelter, reference, need, waiting: need.portions }
}

// The details that the order was placed with, which its ref goes by.
pub fn Order.first_need(self) -> Need {
  claim result.mealtime == @need.mealtime and result.portions == @need.portions
  claim if @corrected_from is some(first) { result.diet == first } else { result == @need }

  Need { ..@need, diet: @corrected_from else @need.diet }
}

pub fn Order.sent(self) -> Count { @traveling + @delivered }

// All that the shelter still wants of the order, which is what's been sent and what's waiting.
pub fn Order.needed(self) -> Count { @need.portions - @canceled }

// Gives the order another diet, which can only be done once.
pub fn Order.correct(edit self, diet: Diet) {
  if @corrected_from is not none { fail Rejection.conflict }
  @corrected_from = @need.diet
  @need.diet = diet
}

// Cancels waiting portions until `total` have been canceled. Since it takes a total, a repeat
// changes nothing.
pub fn Order.cancel_up_to(edit self, total: Count) {
  claim succeeds == (old @canceled <= total <= old @canceled + old @waiting)
  claim if succeeds { @canceled == total } else { identical(self, old self) }

  // Food that has left a kitchen can't be canceled.
  claim @traveling == old @traveling and @delivered == old @delivered and @need == old @need

  if total < @canceled { fail Rejection.conflict }
  if total - @canceled > @waiting { fail Rejection.over }
  @waiting -= total - @canceled
  @canceled = total
}

pub fn Order.dispatch(edit self, portions: Portions) {
  require portions <= @waiting

  @waiting -= portions
  @traveling += portions
}

// Ends the journey of `sent` portions. Those that didn't arrive wait for another delivery.
pub fn Order.settle(edit self, sent: Portions, arrived: Count) {
  require arrived <= sent <= @traveling

  @traveling -= sent
  @delivered += arrived
  @waiting += sent - arrived
}
