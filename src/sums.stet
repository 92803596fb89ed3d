// Claims add up over every order, and the code only over those that an index finds. These lemmas
// show that the totals agree. None of this runs.
import ./facts { are_distinct }
import ./terms { OrderId }

pub proof fn same_terms(a: [OrderId], b: [OrderId], term: fn(OrderId) -> Int) {
  require are_distinct(a) and are_distinct(b)
  require every id: OrderId { term(id) == 0 or (term(id) > 0 and a.has(id) and b.has(id)) }
  claim a.sum(term) == b.sum(term)

  fewer_terms(a, b, term)
  fewer_terms(b, a, term)
}

pub proof fn fewer_terms(few: [OrderId], all: [OrderId], term: fn(OrderId) -> Int) {
  require are_distinct(few) and every id in all { term(id) >= 0 }
  require every id in few { term(id) == 0 or all.has(id) }
  claim few.sum(term) <= all.sum(term)

  last = few.last() else return
  rest = few[..few.size - 1]
  if all.find(last) is some(at) {
    sum_without(all, at, term)  // So the same term comes off both sums.
    fewer_terms(rest, all.without(at), term)
  } else {
    fewer_terms(rest, all, term)
  }
}
