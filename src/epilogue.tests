import ./fixtures { letter_of, week_where }

test "the last page gives each answer, the ending and the truth" {
  var week = week_where([(:aunt, :pug, :plain), (:duchess, :hat, :glimpse)], :aunt, :quill)
  week.post(:duchess, letter_of([
    (:hat, :admit),
    (:harp, :admit),
    (:harp, :excuse(:love)),
    (:harp, :amends),
  ]))
  while not week.is_over() { _ = week.next_day() }
  text = page(week)
  expect text.contains("You may nod.") and text.contains("You need not come to the funeral")
  expect text.contains("YOU ARE INVITED AGAIN.")
  rows = text.lines().map(line => line.words().list().join(" "))
  expect rows.has("pug - - - saw* was told*")
  expect rows.has("hat glimpsed - - - -")
  expect rows.has("harp you!* - - - -")
}
