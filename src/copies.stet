// An order that withholds a page also withholds its copies, wherever they were tendered.
import ./exhibits { Exhibit, Page }
import ./letters { letters_of }
import ./orders { Order, names_page }

fn spelling(page: Page) -> List<Char> { letters_of(page.text).map(letter => letter.char) }

// Whether the page has any letters or digits, and just those of a page that the order names.
pub spec fn is_copy(page: Page, order: Order, all_exhibits: [Exhibit]) -> Bool {
  spelling(page).size > 0 and any exhibit in all_exhibits {
    any index, original in exhibit.pages {
      names_page(order, exhibit.number, index + 1) and spelling(original) == spelling(page)
    }
  }
}
