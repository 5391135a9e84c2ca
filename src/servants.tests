import ./fixtures { week_where }

fn report_on(topic: Topic) -> Report {
  var week = week_where([(:aunt, :pug, :plain), (:aunt, :hat, :glimpse)], :aunt, :quill)
  week.ask(topic)
  week.next_day().reports[0]
}

fn fact_lines(report: Report) -> List<Text> {
  report_text(report, []).lines().filter(line => line.starts_with("  ")).map(line => "{line}")
}

test "a report on a guest has a line for each incident" {
  expect fact_lines(report_on(:guest(:aunt))) == [
    "  trousers  doesn't know of it",
    "  bust      doesn't know of it",
    "  trifle    doesn't know of it",
    "  pug       had a plain view",
    "  hat       knows of it",
    "  harp      doesn't know of it",
  ]
}

test "a report on an incident has a line for each house" {
  expect fact_lines(report_on(:incident(:pug))) == [
    "  duchess   doesn't know of it    (Crouch, the footman)",
    "  colonel   doesn't know of it    (Bagshot, the batman)",
    "  bishop    doesn't know of it    (Mrs Tuck, the cook)",
    "  aunt      had a plain view      (Grimmer, the nurse)",
    "  quill     knows of it           (Elsie, the maid)",
  ]
}

test "each visit is to that house's own servant, and no other" {
  guest = each(Guest.all)
  for house in Guest.all {
    (name, _) = servant(house).cut(',')
    expect visits(guest).all(visit => visit.contains(name) == (house == guest))
  }
}

test "he finds new words for the same news, three times running" {
  report = report_on(each(Topic.guest(:duchess), Topic.guest(:aunt), Topic.incident(:hat)))
  tellings = List.filled_by(3, times => report_text(report, List.filled(times, report)))
  speeches = tellings.join("").lines().filter(line => line.starts_with("\"")).map(line => "{line}")
  expect Set.of(speeches).size == 6
}
