// Why each match that the search makes is a real one.
part of phrases

proof fn places_make_a_partial(
  reading: Reading,
  partial: Match,
  phrase: Phrase,
  places: List<Size>,
  starts: [Size],
  reach: Reach,
) {
  require places.size <= phrase.letters.size
  require reading.begins(phrase, places, reach) and starts.has(places[0])
  require partial.start == reading.letters[places[0]].source.start
  require partial.next == places[places.size - 1] + 1
  claim reading.is_partial(partial, phrase, places.size, starts, reach)
}

proof fn a_partial_grows(
  reading: Reading,
  partial: Match,
  longer: Match,
  phrase: Phrase,
  count: Size,
  starts: [Size],
  reach: Reach,
) {
  require reading.is_partial(partial, phrase, count, starts, reach)
  require longer.start == partial.start
  require reading.continues(phrase, count, reach, partial.next, longer.next - 1)
  claim reading.is_partial(longer, phrase, count + 1, starts, reach)

  prove every places: List<Size> {
    if places.size == count
        and reading.begins(phrase, places, reach)
        and starts.has(places[0])
        and partial.start == reading.letters[places[0]].source.start
        and partial.next == places[count - 1] + 1 {
      reading.is_partial(longer, phrase, count + 1, starts, reach)
    }
  } by {
    places_make_a_partial(reading, longer, phrase, places + [longer.next - 1], starts, reach)
  }
}
