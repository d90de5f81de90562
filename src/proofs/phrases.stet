// Why each match that the search makes is a real one, and why a phrase that's written out is one.
part of phrases

proof fn places_make_a_partial(
  reading: Reading,
  partial: Match,
  phrase: Phrase,
  places: List<Size>,
  starts: [Size],
  reach: Reach,
) {
  require places.size <= phrase.letters.size
  require reading.begins(phrase, places, reach) and starts.has(places[0])
  require partial.start == reading.letters[places[0]].source.start
  require partial.next == places[places.size - 1] + 1
  claim reading.is_partial(partial, phrase, places.size, starts, reach)
}

proof fn a_partial_grows(
  reading: Reading,
  partial: Match,
  longer: Match,
  phrase: Phrase,
  count: Size,
  starts: [Size],
  reach: Reach,
) {
  require reading.is_partial(partial, phrase, count, starts, reach)
  require longer.start == partial.start
  require reading.may_pass_signs_and_extend(phrase, count, reach, partial.next, longer.next - 1)
  claim reading.is_partial(longer, phrase, count + 1, starts, reach)

  prove every places: List<Size> {
    if places.size == count
        and reading.begins(phrase, places, reach)
        and starts.has(places[0])
        and partial.start == reading.letters[places[0]].source.start
        and partial.next == places[count - 1] + 1 {
      reading.is_partial(longer, phrase, count + 1, starts, reach)
    }
  } by {
    places_make_a_partial(reading, longer, phrase, places + [longer.next - 1], starts, reach)
  }
}

spec fn place_of(text: [Letter], offset: Int) -> Size {
  Size.of(text.find_where(letter => letter.source.start == offset) else 0) else 0
}

proof fn separators_have_no_letters(found: [Letter], text: [u8], first: Size, second: Size) {
  require come_from(found, text) and first < found.size and second < found.size

  spec from = found[first].source.start
  spec to = found[second].source.start

  require from < to and is_plain(text[from]) and is_plain(text[to])
  require every at in from + 1..to { is_separator(text[at]) }

  claim second == first + 1
}

proof fn a_written_phrase_occurs(
  reading: Reading,
  text: [u8],
  phrase: Phrase,
  offsets: List<Size>,
  at: Int,
) {
  require come_from(reading.letters, text) and include_plain(reading.letters, text, text.size)
  require is_written_at(text, phrase, offsets) and offsets[0] <= at <= offsets[offsets.size - 1]
  claim reading.is_in_occurrence(phrase, at)

  found = reading.letters
  places = offsets.map(offset => place_of(found, offset))
  prove every i, place in places {
    place < found.size and found[place].source.start == offsets[i]
  }

  prove every i in 1..places.size { places[i] == places[i - 1] + 1 } by {
    separators_have_no_letters(found, text, places[i - 1], places[i])
  }

  prove every i, place in places { found[place].char == phrase.letters[i].char }
  prove is_word_edge(found, places[0])
}
