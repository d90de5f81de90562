// What one recipient holds of one exhibit, and what it takes to bring that up to date.
import ./exhibits { Number }
import ./views { View, hides }

pub data PageCopy { bundle: Number, view: View }

// For each page, the copies that haven't been recalled, oldest first. A copy that was merely
// replaced is still out there, and a later order can recall it.
pub data Holding { pages: List<List<PageCopy>> }

// Names the copy of a page that went out in one bundle.
pub data Recall { page: Number, bundle: Number }

pub fn Holding.new(page_count: Size) -> Holding {
  Holding { pages: List.filled(page_count, List<PageCopy>()) }
}

pub spec fn Holding.copies(self, page: Int) -> [PageCopy] { @pages.get(page - 1) else [] }

pub fn Holding.is_empty(self) -> Bool { @pages.all(copies => copies.is_empty()) }

pub spec fn recalls_copy(recalls: [Recall], page: Int, bundle: Int) -> Bool {
  any recall in recalls { recall.page == page and recall.bundle == bundle }
}

pub spec fn recalls_every_leak(recalls: [Recall], holding: Holding, allowed: [View]) -> Bool {
  every index, copies in holding.pages {
    every held in copies {
      every at: Int {
        if hides(allowed[index], at) and not hides(held.view, at) {
          recalls_copy(recalls, index + 1, held.bundle)
        }
      }
    }
  }
}

pub spec fn recalls_everything(recalls: [Recall], holding: Holding) -> Bool {
  every index, copies in holding.pages {
    every held in copies { recalls_copy(recalls, index + 1, held.bundle) }
  }
}

pub spec fn is_of_changed_copy(recall: Recall, holding: Holding, allowed: [View]) -> Bool {
  copies = holding.pages.get(recall.page - 1) else return false
  any held in copies {
    held.bundle == recall.bundle and allowed.get(recall.page - 1) != held.view
  }
}

pub fn Holding.revealing_copies(self, allowed: [View]) -> List<Recall> {
  require allowed.size == @pages.size
  claim recalls_every_leak(result, self, allowed)
  claim every recall in result { is_of_changed_copy(recall, self, allowed) }

  var recalls = List<Recall>()
  for index, copies in @pages {
    for held in copies {
      if held.view.reveals_more_than(allowed[index]) {
        recalls.push(Recall { page: index + 1, bundle: held.bundle })
      }
    }
  }

  recalls
}

pub fn Holding.all_copies(self) -> List<Recall> {
  claim recalls_everything(result, self)
  claim every recall in result { is_of_changed_copy(recall, self, []) }

  var recalls = List<Recall>()
  for index, copies in @pages {
    for held in copies {
      recalls.push(Recall { page: index + 1, bundle: held.bundle })
    }
  }

  recalls
}

pub spec fn lists_outdated(pages: [Number], holding: Holding, allowed: [View]) -> Bool {
  every index, copies in holding.pages {
    is_current = copies.size > 0 and copies[copies.size - 1].view == allowed[index]
    is_current != any page in pages { page == index + 1 }
  }
}

pub fn Holding.outdated_pages(self, allowed: [View]) -> List<Number> {
  require allowed.size == @pages.size
  claim lists_outdated(result, self, allowed)
  claim every page in result { page <= @pages.size }

  var outdated = List<Number>()
  for index, copies in @pages {
    if copies.last()?.view != allowed[index] { outdated.push(index + 1) }
  }

  outdated
}

pub fn Holding.give_back(edit self, recall: Recall) {
  claim recall.page <= @pages.size and @pages.size == old @pages.size
  claim every index, copies in old @pages {
    @pages[index]
      == if index + 1 == recall.page {
        copies.filter(held => held.bundle != recall.bundle)
      } else {
        copies
      }
  }

  @pages[recall.page - 1].retain(held => held.bundle != recall.bundle)
}

pub fn Holding.receive(edit self, page: Number, take received: PageCopy) {
  claim every each: Number {
    @copies(each) == (old self).copies(each) + if each == page { [old received] } else { [] }
  }

  @pages[page - 1].push(received)
}
