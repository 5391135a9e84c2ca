test "the briefing gives away no sighting" (seed: Int) {
  evening = Evening(seed)
  expect disaster(evening) == disaster(Evening { ..evening, sightings: [] })
}

test "the diary lists the days that are left, and keeps a secret" {
  var meetings = List.filled(6, Meeting { host: :aunt, companion: :bishop })
  meetings[5] = Meeting { host: :quill, companion: :colonel, is_secret: true }
  var week = Week(Evening(1), meetings)
  for _ in 0..4 { _ = week.next_day() }
  expect diary(week).lines()[2..] == [
    "  Friday    Aunt Lavinia takes beef tea with the Bishop.",
    "  Saturday  Miss Quill is dropping in on someone, and won't say who.",
    "  Sunday    The Duchess draws up her list.",
  ]
}

test "the fixed pages fit a terminal" {
  expect (help() + company()).lines().all(line => line.size < 80)
}

test "the etiquette says what exposes an excuse, and when blame is repeated" {
  page = help().words().list().join(" ")
  expect page.contains("had a plain view, believes a different one, or has found you out.")
  expect page.contains("believed or not, unless the thing was forgiven already.")
  expect page.contains("Blame of the reader is repeated even then.")
}

test "the etiquette says what being found out costs" {
  page = help().words().list().join(" ")
  expect page.contains("Being found out undoes all the good of your excuse and your admission")
  expect page.contains("Each letter from your first excuse on then counts as leaving the thing out")
}

test "the help lists enquiries, and the etiquette gives their price" {
  page = help().words().list().join(" ")
  expect page.contains("ask about duchess") and page.contains("ask about trousers")
  expect page.contains("first two enquiries are free, and each later one costs a guinea")
}
