// Proves that the gallery gives away nothing that's hidden, even by a count, an order or a refusal.
// Nothing calls this code.
import server/backend { Now }
import ../share/years { dutch_year }
import ./access
import ./gallery { Exhibit, Wanted, describes }
import ./rights
import ./state { State, Work }

// Whether two catalogs agree on all that a visitor may know. They may differ in their other works
// and makers, their requests, their history and their staff, and in any waiting range that leaves
// each free work free since the same year.
spec fn look_alike(a: State, b: State, this_year: Int) -> Bool {
  a.term == b.term
    and identical(access.free_rows(a, this_year), access.free_rows(b, this_year))
    and every (_, work) in access.free_rows(a, this_year) { agree_on(a, b, work) }
}

spec fn agree_on(a: State, b: State, work: Work) -> Bool {
  (every year: Int {
    rights.every_term_has_passed(a, work, year) == rights.every_term_has_passed(b, work, year)
  })
    and every id in work.details.maker_ids {
      a.makers.row(id)?.details == b.makers.row(id)?.details
        and a.makers.row(id)?.dating.approved == b.makers.row(id)?.dating.approved
    }
}

type Outcome<T, E> = replied(T) | refused(E)

fn outcome<T, E>(ask: fn() -> T fails E) -> Outcome<T, E> {
  :replied(ask() catch refusal { return :refused(refusal) })
}

pub fn browsing_is_the_same(a: State, b: State, now: Now, wanted: Wanted) -> ProofOnly<Bool>
    fails nothing {
  proved require look_alike(a, b, dutch_year(now))
  claim result

  first = outcome(() => gallery.browse(a, now, wanted))
  second = outcome(() => gallery.browse(b, now, wanted))

  // A page is chosen by the cards alone, and those are the same in both catalogs.
  this_year = dutch_year(now)
  (_in_a, _in_b) = (gallery.cards(a, wanted, this_year), gallery.cards(b, wanted, this_year))
  spec rows = access.free_rows(a, this_year)
  prove every i in 0..rows.size { identical(_in_a[i], _in_b[i]) } by {
    prove every in_a: Exhibit {
      every in_b: Exhibit {
        if in_a.id == in_b.id and describes(in_a, a, rows[i].1) and describes(in_b, b, rows[i].1) {
          identical(in_a, in_b)
        }
      }
    } by {
      exhibits_agree(a, b, rows[i].1, in_a, in_b)
    }
  }

  prove identical(_in_a, _in_b)

  // So is each exhibit on it.
  proof {
    if first is :replied(of_a) and second is :replied(of_b) {
      prove every i in 0..of_a.works.size { identical(of_a.works[i], of_b.works[i]) } by {
        free_in_both(a, b, of_a.works[i].id, this_year)
        if a.works.row(of_a.works[i].id) is some(work) {
          exhibits_agree(a, b, work, of_a.works[i], of_b.works[i])
        }
      }
    }
  }

  proof_only(identical(first, second))
}

pub fn one_work_is_the_same(a: State, b: State, now: Now, id: Text) -> ProofOnly<Bool>
    fails nothing {
  proved require look_alike(a, b, dutch_year(now))
  claim result

  first = outcome(() => gallery.one(a, now, id))
  second = outcome(() => gallery.one(b, now, id))
  proof {
    free_in_both(a, b, id, dutch_year(now))
    free_in_both(b, a, id, dutch_year(now))
    if first is :replied(in_a) and second is :replied(in_b) and a.works.row(id) is some(work) {
      exhibits_agree(a, b, work, in_a, in_b)
    }
  }

  proof_only(identical(first, second))
}

// This fails if Exhibit gets a field that `describes` doesn't tie to what's public.
proof fn exhibits_agree(a: State, b: State, work: Work, in_a: Exhibit, in_b: Exhibit) {
  require a.term == b.term and agree_on(a, b, work)
  require in_a.id == in_b.id and describes(in_a, a, work) and describes(in_b, b, work)
  claim identical(in_a, in_b)
}

proof fn free_in_both(a: State, b: State, id: Text, this_year: Int) {
  require identical(access.free_rows(a, this_year), access.free_rows(b, this_year))
  claim if access.has_free_work(a, id, this_year) {
    access.has_free_work(b, id, this_year) and identical(a.works.row(id), b.works.row(id))
  }

  if access.has_free_work(a, id, this_year) {
    prove any row in a.works.entries() { row.0 == id }
  }
}
