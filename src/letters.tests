fn worded(incident: Incident, gesture: Gesture, reader: Guest) -> Text {
  sentence_text(Sentence { incident, gesture }, reader)
}

test "a sentence is worded for its reader" {
  expect worded(:trifle, :admit, :colonel) == "I freely confess that I sat in your trifle."
  expect worded(:trifle, :admit, :aunt) == "I freely confess that I sat in the Colonel's trifle."
  expect worded(:trousers, :excuse(:wasp), :aunt)
    == "As to my trousers, I can only plead a wasp, of unusual size and persistence."
  expect worded(:hat, :blame(:aunt), :aunt)
    == "The Bishop's hat would have come to no harm had you not jogged my elbow."
  expect worded(:shawl, :amends, :aunt)
    == "By way of amends for your shawl, I have sent it to be washed by nuns."
}

test "a letter has all of its sentences, in order" (letter: List<Sentence>, reader: Guest) {
  text = letter_text(letter, reader)
  sentences = letter.map(sentence => sentence_text(sentence, reader)).join(" ")
  expect text.replace("\n", " ").contains(sentences)
  expect not text.contains("%")
}

test "a letter with no sentences pretends that all went well" {
  expect letter_text([], :duchess).contains("uneventful")
}
