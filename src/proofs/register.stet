// Why replaying the register forgets no copy.
part of register

proof fn history_has_each_update(bundles: [Bundle], recipient: Int) {
  claim every issued: Issued {
    history_of(bundles, recipient).has(issued) == any bundle in bundles {
      bundle.number == issued.bundle and any delivery in bundle.deliveries {
        delivery.to.number == recipient and delivery.updates.has(issued.update)
      }
    }
  }
}

proof fn a_copy_stays(
  history: [Issued],
  versions: [Version],
  issued: Issued,
  page: Number,
  held: PageCopy,
) {
  require history.has(issued)
    and issued.update.pages().has(page)
    and copy_of(issued, versions, page) == held
  require every other in history {
    other.update.exhibit != issued.update.exhibit
      or not recalls_copy(other.update.recalls, page, held.bundle)
  }

  claim copies_after(history, versions, issued.update.exhibit, page).has(held)

  if history.last() != issued {
    a_copy_stays(history[..history.size - 1], versions, issued, page, held)
  }
}

proof fn recalls_add_up(copies: [PageCopy], recalls: [Recall], at: Size, page: Int) {
  require at < recalls.size

  spec kept = copies_kept(copies, recalls[..at], page)
  claim copies_kept(copies, recalls[..at + 1], page)
    == if page == recalls[at].page {
      kept.filter(held => held.bundle != recalls[at].bundle)
    } else {
      kept
    }

  if copies.last() is some(last) { recalls_add_up(copies[..copies.size - 1], recalls, at, page) }
}
