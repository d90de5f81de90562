// An order that withholds a page also withholds its copies, wherever they were tendered.
import ./exhibits { Exhibit, Page, PageId, are_distinct }
import ./letters { letters_of }
import ./orders { Order, names_page }

fn spelling(page: Page) -> List<Char> { letters_of(page.text).map(letter => letter.char) }

// Whether the page has any letters or digits, and just those of a page that the order names.
pub spec fn is_copy(page: Page, order: Order, all_exhibits: [Exhibit]) -> Bool {
  spelling(page).size > 0 and any exhibit in all_exhibits {
    any index, original in exhibit.pages {
      names_page(order, exhibit.number, index + 1) and spelling(original) == spelling(page)
    }
  }
}

pub spec fn lists_copies(order: Order, all_exhibits: [Exhibit]) -> Bool {
  every exhibit in all_exhibits {
    every index, page in exhibit.pages {
      order.copies.has(PageId { exhibit: exhibit.number, page: index + 1 })
        == (is_copy(page, order, all_exhibits) and not names_page(order, exhibit.number, index + 1))
    }
  }
}

pub fn with_copies(all_orders: [Order], all_exhibits: [Exhibit]) -> List<Order> {
  proved require are_distinct(all_exhibits.map(exhibit => exhibit.number))
  claim result.size == all_orders.size
  claim every index, order in result {
    order == Order { ..all_orders[index], copies: order.copies }
      and lists_copies(order, all_exhibits)
  }

  // Spelling out every page takes about as long as searching it.
  if all_orders.all(order => order.withholdings.is_empty()) {
    return all_orders.map(order => Order { ..order, copies: Set() })
  }

  groups = pages_by_spelling(all_exhibits)
  all_orders.map(order => Order { ..order, copies: unnamed_copies(order, groups) })
}

type Groups = Map<List<Char>, List<PageId>>

spec fn is_spelled(id: PageId, letters: [Char], all_exhibits: [Exhibit]) -> Bool {
  any exhibit in all_exhibits {
    exhibit.number == id.exhibit
      and id.page <= exhibit.pages.size
      and spelling(exhibit.pages[id.page - 1]) == letters
  }
}

spec fn has_only_right_pages(groups: Groups, all_exhibits: [Exhibit]) -> Bool {
  every letters, group in groups {
    letters.size > 0 and every id in group { is_spelled(id, letters, all_exhibits) }
  }
}

// Whether each of the exhibit's first pages is under its spelling, unless that's empty.
spec fn has_pages(groups: Groups, exhibit: Exhibit, count: Int) -> Bool {
  every index, page in exhibit.pages {
    if index < count and not spelling(page).is_empty() {
      groups.get(spelling(page)) is some(group)
        and group.has(PageId { exhibit: exhibit.number, page: index + 1 })
    }
  }
}

fn pages_by_spelling(all_exhibits: [Exhibit]) -> Groups {
  claim has_only_right_pages(result, all_exhibits)
  claim every exhibit in all_exhibits { has_pages(result, exhibit, exhibit.pages.size) }

  var groups: Groups = Map()
  for at, exhibit in all_exhibits {
    for index, page in exhibit.pages {
      invariant every done in all_exhibits[..at] { has_pages(groups, done, done.pages.size) }
      invariant has_pages(groups, exhibit, index)

      letters = spelling(page)
      if letters.is_empty() { continue }
      groups.get_or_insert(letters, []).push(PageId { exhibit: exhibit.number, page: index + 1 })
    }
  }

  groups
}

fn unnamed_copies(order: Order, groups: Groups) -> Set<PageId> {
  claim every id: PageId {
    result.has(id)
      == (not names_page(order, id.exhibit, id.page) and any _, group in groups {
        group.has(id) and any other in group { names_page(order, other.exhibit, other.page) }
      })
  }

  var found = Set<PageId>()
  for _, group in groups {
    if group.any(id => order.names(id.exhibit, id.page)) {
      found.extend(group.filter(id => not order.names(id.exhibit, id.page)))
    }
  }

  found
}
