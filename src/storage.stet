// Reads an inquiry's folder.
import io
import ./exhibits { Exhibit }
import ./inquiry { Inquiry, Sources }
import ./register { Register }

pub type FolderError = unnumbered_exhibit(file_name: Text) | repeated_exhibit(Int)

pub fn load_inquiry(folder: Path) -> Inquiry {
  // A missing orders.txt is an error. Taking it as empty would lift every order.
  sources = Sources {
    recipients: io.read_text("{folder}/recipients.txt"),
    installments: io.read_text("{folder}/installments.txt"),
    orders: io.read_text("{folder}/orders.txt"),
  }

  Inquiry.parse(sources, load_exhibits("{folder}/exhibits"))
}

fn load_exhibits(folder: Path) -> List<Exhibit> {
  var loaded = List<Exhibit>(), numbers = Set<Int>()
  for name in io.list_names(folder) {
    if name.starts_with(".") { continue }
    number = exhibits.number_in_name(name) else fail FolderError.unnumbered_exhibit(name)
    if numbers.has(number) { fail FolderError.repeated_exhibit(number) }
    numbers.add(number)
    loaded.push(Exhibit(number, io.read_text("{folder}/{name}")))
  }

  loaded
}

pub fn load_register(folder: Path) -> Register {
  read_register("{folder}/register.json") else Register()
}

fn read_register(path: Path) -> Register? {
  saved = io.read(path) catch io.Error { reason: :missing, .. } { return none }
  Register.decode(saved)
}
