test "counts match a plain list's" (size: u8, to_vacate: List<u8>) {
  var tally = Tally {}, model = List.filled(size, true)
  for _ in 0..size { tally.push() }

  for slot in to_vacate {
    if slot < model.size and model[slot] {
      tally.vacate(slot)
      model[slot] = false
    }

    tally.push()
    model.push(true)
  }

  for end in 0..=model.size {
    expect tally.count_before(end) == model[..end].count(is_filled => is_filled)
  }
}
