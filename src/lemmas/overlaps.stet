// Lemmas for the claims about shared terms.

part of collection

// The counts that the code has are the two that likeness is defined by.
internal proof fn counts_give_both_and_either(collection: Collection, a: Size, b: Size) {
  require a < collection.size(), b < collection.size()

  spec id_a = collection.id_at(a)
  spec id_b = collection.id_at(b)
  spec shared = collection.shared_terms(a, b)

  claim collection.terms_in_both(id_a, id_b) == shared
  claim collection.terms_in_either(id_a, id_b)
    == collection.term_count(a) + collection.term_count(b) - shared
  claim 0 <= shared <= collection.term_count(a) and shared <= collection.term_count(b)

  // The terms in either are those in each, less those in both.
  entries_give_both(collection, a, b)
  entries_give_both(collection, a, a)
  entries_give_both(collection, b, b)
  both_and_either_add_up(collection, id_a, id_b, collection.terms.keys())  // That's the sum.
  prove collection.shared_terms(a, a) == collection.term_count(a)  // Item a shares all of its own.
  prove collection.shared_terms(b, b) == collection.term_count(b)  // The same goes for b.
}

proof fn entries_give_both(collection: Collection, a: Size, b: Size) {
  require a < collection.size(), b < collection.size()

  spec id_a = collection.id_at(a)
  spec id_b = collection.id_at(b)

  claim collection.terms_in_both(id_a, id_b) == collection.shared_terms(a, b)

  entries = collection.items.value_at(a).filter(entry => collection.holds(b, entry.term))
  names = entries.map(entry => collection.terms.entry_list().get(entry.term)?.key else "")
  terms = collection.terms.keys()
    .filter(term => collection.item_has(id_a, term) and collection.item_has(id_b, term))

  // Neither list has a repeat, and each is within the other, so they're the same size.
  prove names.all_distinct(name => name)
  prove terms.all_distinct(term => term)
  prove every term in terms {
    collection.terms.position(term) is some(position)
      and collection.holds(a, position)
      and collection.holds(b, position)
  }

  prove every term in terms {
    entries.any(entry => entry.term == collection.terms.position(term))
  }

  prove every term in terms { names.has(term) }
  pigeonhole(names, name => name, terms)
  pigeonhole(terms, term => term, names)
}

proof fn both_and_either_add_up(collection: Collection, a: Str, b: Str, terms: [Text]) {
  spec in_both = terms.count(term => collection.item_has(a, term) and collection.item_has(b, term))
  spec in_either = terms.count(term => collection.item_has(a, term) or collection.item_has(b, term))
  spec in_a = terms.count(term => collection.item_has(a, term))
  spec in_b = terms.count(term => collection.item_has(b, term))

  claim in_both + in_either == in_a + in_b and in_both <= in_a and in_both <= in_b
}

internal proof fn counts_are_symmetric(collection: Collection, a: Text, b: Text) {
  claim collection.terms_in_both(a, b) == collection.terms_in_both(b, a)
  claim collection.terms_in_either(a, b) == collection.terms_in_either(b, a)
}

proof fn sifting_loses_nothing(
  collection: Collection,
  goal: Goal,
  terms: [Size],
  done: Size,
  counts: [Size],
  before: Sieve,
  after: Sieve,
) {
  require done <= terms.size, terms.size == goal.size
  require collection.is_sifted(before, after, goal, counts, terms.size - done)
  require collection.has_true_counts(before, counts, terms[..done])
  require collection.keeps_what_meets(before, goal, terms)

  claim collection.has_true_counts(after, counts, terms[..done])
  claim collection.keeps_what_meets(after, goal, terms)

  prove every position in 0..collection.size() {
    after.has(position)
      or not collection.can_meet(goal, position, collection.terms_held(position, terms))
  } by {
    the_rest_may_be_shared(collection, goal, position, terms, done)
  }
}

// An item can't do better than to have all the terms that are still to be counted.
proof fn the_rest_may_be_shared(
  collection: Collection,
  goal: Goal,
  position: Size,
  terms: [Size],
  done: Size,
) {
  require position < collection.size(), done <= terms.size, terms.size == goal.size
  require goal.size <= Size.max_items()

  spec shared = collection.terms_held(position, terms)
  spec most = collection.terms_held(position, terms[..done]) + terms.size - done

  claim collection.can_meet(goal, position, most) or not collection.can_meet(goal, position, shared)

  size = collection.term_count(position)
  prove shared <= most <= goal.size
  if size > 0 and goal.size > 0 {
    sharing_more_raises_likeness(min(shared, size), min(most, size), goal.size + size)
  }
}

proof fn sharing_more_raises_likeness(fewer: Int, more: Int, total: Int) {
  require 0 <= fewer <= more < total <= 1 << 50

  claim F64(fewer) / F64(total - fewer) <= F64(more) / F64(total - more)
}
