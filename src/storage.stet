// Reads an inquiry's folder, writes its bundles, and recovers from a release that was cut off.
//
// A bundle is built in a draft folder, along with the register that records it, so that one rename
// publishes both. The register is then saved in the inquiry's folder, where it outlasts the bundle,
// and the bundle's copy is removed. If a run stops before that, the bundle's copy is the true one.
//
// Before that copy goes, the bundle is listed in unreported.txt, which stays until a release has
// printed all that it has to say. So one or the other marks each bundle that staff may not know of.
import io
import unix { Stderr }
import ./documents
import ./documents/document { Document }
import ./exhibits { Exhibit, Number, are_distinct }
import ./inquiry { Inquiry, Sources }
import ./obligations
import ./register { Bundle, Register }
import ./returns { Return }
import ./titles { Titles }

pub type FolderError =
  | unnumbered_exhibit(file_name: Text)
  | repeated_exhibit(Number)
  | unrecorded_bundle(Number)
  | damaged_unreported_list

pub fn FolderError.text(self) -> Text {
  match self {
    :unnumbered_exhibit(name) => "exhibits/{name}: expected a name such as 12.txt or 12-title.txt"
    :repeated_exhibit(number) => "two files in exhibits have the number {number}"
    :unrecorded_bundle(number) => "the register has no bundle {number}: restore register.json"
    :damaged_unreported_list => "unreported.txt: expected a bundle's number on each line"
  }
}

pub fn bundle_name(number: Int) -> Text { number.zero_pad(4) }

fn file_in(folder: Path, name: Str) -> Path { "{folder}/{name}" }

// This spells the name out, since a save won't follow a link whose name came from data.
fn register_in(folder: Path) -> Path { "{folder}/register.json" }

pub fn load_inquiry(folder: Path) -> Inquiry {
  titles_file: Path = "{folder}/titles.txt"

  // A missing orders.txt is an error. Taking it as empty would lift every order.
  sources = Sources {
    recipients: io.read_text("{folder}/recipients.txt"),
    installments: io.read_text("{folder}/installments.txt"),
    orders: io.read_text("{folder}/orders.txt"),
    titles: if io.exists(titles_file) { io.read_text(titles_file) } else { "" },
  }

  Inquiry.parse(sources, load_exhibits("{folder}/exhibits"))
}

fn load_exhibits(folder: Path) -> List<Exhibit> {
  claim if succeeds { are_distinct(result.map(exhibit => exhibit.number)) }

  // An exhibit's number comes from its own file's name, whatever other files there are.
  claim before Exhibit.new(number, text) {
    last io.read_text(path, _) returned contents
      and contents == text
      and last exhibits.number_in_name(name) returned named
      and named == number
      and path == file_in(folder, name)
  }

  var loaded = List<Exhibit>(), numbers = Set<Int>()
  for name in io.list_names(folder) {
    invariant every exhibit in loaded { numbers.has(exhibit.number) }

    if name.starts_with(".") { continue }
    number = exhibits.number_in_name(name) else fail FolderError.unnumbered_exhibit(name)
    if numbers.has(number) { fail FolderError.repeated_exhibit(number) }
    numbers.add(number)
    loaded.push(Exhibit(number, io.read_text(file_in(folder, name))))
  }

  loaded
}

pub fn load_register(folder: Path) -> Register {
  filed = read_register(register_in(folder)) else Register()
  latest =
    read_register("{folder}/bundles/{bundle_name(filed.next_number())}/register.json") else filed

  // A register that was lost, or restored from an old backup, has forgotten some recipients.
  names = io.list_names("{folder}/bundles") catch io.Error { reason: :missing, .. } {
    return latest
  }

  for name in names {
    if exhibits.parse_number(name) is some(number) and number >= latest.next_number() {
      fail FolderError.unrecorded_bundle(number)
    }
  }

  latest
}

fn read_register(path: Path) -> Register? {
  // A broken link exists, so it's an error and not a new inquiry.
  if io.exists(path) { Register.decode(io.read(path)) } else { none }
}

pub fn load_returns(folder: Path, register: Register) -> List<Return> {
  path: Path = "{folder}/returns.txt"
  if io.exists(path) { returns.parse(io.read_text(path), register) } else { [] }
}

// Writes the bundle, and adds it to the register. The caller holds the folder's lock.
pub fn publish(
  folder: Path,
  inquiry: Inquiry,
  earlier: Register,
  bundle: Bundle,
  all_titles: Titles,
) {
  proved require obligations.are_met(bundle, inquiry, earlier)
  proved require every delivery in bundle.deliveries {
    titles.are_for(all_titles, delivery, inquiry, bundle.date)
  }

  // The record of earlier bundles never changes.
  claim before write_draft(_, drawn_from, saved, written, _) {
    saved.bundles == earlier.bundles + [bundle]
      and written == bundle
      and identical(drawn_from, inquiry)
  }

  // A bundle gets its name only once all of it is on the disk.
  claim before io.rename_new(from, _, _) { io.sync_tree(from) returned _ }
  claim before io.sync_tree(synced) { write_draft(draft: synced) returned _ }
  claim before finish_publishing(filed_in, latest) {
    io.rename_new returned _ and filed_in == folder and latest.bundles == earlier.bundles + [bundle]
  }

  claim if succeeds { io.rename_new returned _ }
  claim never uses files except [write_draft, io.sync_tree, io.rename_new, finish_publishing]

  var updated = copy earlier
  updated.add(bundle)
  draft: Path = "{folder}/bundles/.draft"
  write_draft(draft, inquiry, updated, bundle, all_titles)
  io.sync_tree(draft)
  io.rename_new(draft, "{folder}/bundles/{bundle_name(bundle.number)}")
  finish_publishing(folder, updated)
}

fn parcel_in(draft: Path, recipient: Number) -> Path { "{draft}/recipient-{recipient}" }

fn write_draft(
  draft: Path,
  inquiry: Inquiry,
  updated: Register,
  bundle: Bundle,
  all_titles: Titles,
) {
  proved require every delivery in bundle.deliveries {
    titles.are_for(all_titles, delivery, inquiry, bundle.date)
  }

  proved require every delivery in bundle.deliveries {
    every update in delivery.updates {
      obligations.sends_right_version(
        update,
        updated.versions(update.exhibit),
        delivery.to.number,
        inquiry,
        bundle.date,
      )
    }
  }

  // A recipient's folder gets only the documents of their own delivery.
  claim before write_parcel(parcel, enclosed) {
    any delivery in bundle.deliveries {
      parcel == parcel_in(draft, delivery.to.number)
        and documents.are_for(enclosed, delivery, bundle, inquiry, updated.catalog())
    }
  }

  // No delivery is left out.
  claim if succeeds {
    every delivery in bundle.deliveries {
      write_parcel(parcel: parcel_in(draft, delivery.to.number)) returned _
    }
  }

  // Nothing is left from a draft that was made under earlier orders.
  claim before write_parcel(_, _) { io.remove_tree(draft, _) returned _ }
  claim before save_register(_, saved) { saved == updated }
  claim if succeeds { save_register(draft, _) returned _ }
  claim never uses files except [io.remove_tree, io.make_folders, save_register, write_parcel]

  io.remove_tree(draft)
  io.make_folders(draft)
  save_register(draft, updated)
  catalog = updated.catalog()
  for delivery in bundle.deliveries {
    enclosed = documents.for_delivery(delivery, bundle, inquiry, catalog, all_titles)
    write_parcel(parcel_in(draft, delivery.to.number), enclosed)
  }
}

fn save_register(draft: Path, updated: Register) {
  claim before io.save(path, text, _) {
    path == register_in(draft) and text == updated.encode().bytes
  }

  claim if succeeds { io.save returned _ }
  claim never uses files except [io.save]

  io.save(register_in(draft), updated.encode(), durable: false)
}

fn write_parcel(parcel: Path, enclosed: [Document]) {
  claim before io.save(path, text, _) {
    any document in enclosed {
      path == file_in(parcel, document.name) and text == document.text.bytes
    }
  }

  claim if succeeds {
    every document in enclosed {
      io.save(file_in(parcel, document.name), document.text.bytes, _) returned _
    }
  }

  claim never uses files except [io.make_folders, io.save]

  io.make_folders(parcel, durable: false)
  for document in enclosed {
    io.save(file_in(parcel, document.name), document.text, durable: false)
  }
}

// Loads the register for a release, and finishes recording its last bundle if that's still to do.
// It warns of each bundle that was cut off as soon as it can, so that no failure holds that up.
// The caller holds the folder's lock.
pub fn recover(folder: Path) -> Register {
  unreported = load_unreported(folder)
  for at, bundle in unreported {
    invariant every done in unreported[..at] { warn_of_cut_off(done) returned _ }

    warn_of_cut_off(bundle)
  }

  latest = load_register(folder)
  if is_unfinished(folder, latest) and not unreported.has(latest.bundles.size) {
    warn_of_cut_off(latest.bundles.size)
  }

  finish_publishing(folder, latest)
  latest
}

// The register has this bundle as sent, though the run that wrote it may never have said to send
// it. Unlike other warnings, this one fails if it can't be written.
fn warn_of_cut_off(bundle: Int) {
  claim if succeeds { Stderr.write returned :done }

  warning = "exhibits: warning: the release of bundle {bundle} was cut off, "
    + "so see that bundles/{bundle_name(bundle)} is sent\n"
  if Stderr.write(warning) is :failed(reason) { fail io.Error { path: "standard error", reason } }
}

fn unfiled_register(folder: Path, latest: Register) -> Path {
  register_in("{folder}/bundles/{bundle_name(latest.bundles.size)}")
}

// Whether the last bundle still has its copy of the register.
fn is_unfinished(folder: Path, latest: Register) -> Bool {
  io.exists(unfiled_register(folder, latest))
}

// Saves the register in the inquiry's folder and lists its last bundle as unreported, if that's
// still to do.
fn finish_publishing(folder: Path, latest: Register) {
  // The register is only ever saved, which keeps its permissions, and only as `latest`.
  claim never uses files except [files.read, io.sync, io.save, io.remove, add_unreported]
  claim before io.save(path, text, _) {
    path == unreported_in(folder) or (path == register_in(folder) and text == latest.encode().bytes)
  }

  claim before io.remove(_, _) {
    io.save(register_in(folder), _, true) returned _
      and add_unreported(folder, latest.bundles.size) returned _
  }

  if not is_unfinished(folder, latest) { return }

  // A run that was killed may not have synced the bundle's name.
  io.sync("{folder}/bundles")
  io.save(register_in(folder), latest.encode())
  add_unreported(folder, latest.bundles.size)
  io.remove(unfiled_register(folder, latest))
}

fn unreported_in(folder: Path) -> Path { "{folder}/unreported.txt" }

fn load_unreported(folder: Path) -> List<Int> {
  path = unreported_in(folder)
  if not io.exists(path) { return [] }
  io.read_text(path)
    .lines()
    .map(line => exhibits.parse_number(line) else fail FolderError.damaged_unreported_list)
}

fn add_unreported(folder: Path, bundle: Int) {
  claim never uses files except [files.read, io.save]

  var unreported = load_unreported(folder)
  unreported.push_unique(bundle)
  io.save(unreported_in(folder), unreported.map(each => "{each}\n").join(""))
}

pub fn clear_unreported(folder: Path) {
  claim never uses files except [files.read, io.remove, io.sync]
  claim before io.remove(path, _) { path == unreported_in(folder) }

  if not io.exists(unreported_in(folder)) { return }
  io.remove(unreported_in(folder), durable: false)

  // Nothing may fail now, or staff would run a release again that no longer names these bundles.
  // Without the sync, the worst that a power cut can do is bring their warnings back.
  io.sync(folder) catch _ {}
}
