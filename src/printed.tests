// Reads what the game prints, and words what to type. It knows each guest's turns of phrase, and
// nothing of any week.
import ./calendar { Day, day_name }
import ./enquiries { Finding, Knowledge, Report, Topic }
import ./guests { Guest }
import ./incidents { Incident }
import ./letters { Sentence }
import ./verdicts { Ending }
import ./voices { Cue }

// Each paragraph is on one line.
pub data Received { sender: Guest, paragraphs: List<Text> }

pub fn line_for(sentence: Sentence) -> Text {
  incident = sentence.incident.name
  match sentence.gesture {
    :admit => "admit {incident}"
    :excuse(excuse) => "excuse {incident} {excuse.name}"
    :blame(scapegoat) => "blame {scapegoat.name} {incident}"
    :amends => "amends {incident}"
  }
}

pub fn name_of(topic: Topic) -> Text {
  match topic {
    :guest(guest) => guest.title
    :incident(incident) => "the {incident.name}"
  }
}

pub fn paragraphs_of(text: Str) -> List<Text> {
  text.trim().split_text("\n\n").map(block => block.replace("\n", " "))
}

// The letters in what "wait" prints, which all come before any report.
pub fn post_in(morning: Str) -> List<Received> {
  var post = List<Received>(), open: Received? = none
  for block in paragraphs_of(morning.cut_text("\nMossop, on ").0) {
    if Guest.all.first_where(guest => block == "From {guest.title}:") is some(sender) {
      open = Received { sender, paragraphs: [] }
    } else if block.starts_with("-----") {
      post.push(open.take() else panic("a ruled line ends a letter"))
    } else if edit open is some(letter) {
      letter.paragraphs.push(block)
    }
  }

  post
}

const topics: List<Topic> = Guest.all.map(guest => Topic.guest(guest))
  + Incident.all.map(incident => Topic.incident(incident))

// Mossop's reports in what "wait" prints.
pub fn reports_in(morning: Str, day: Day) -> List<Report> {
  blocks = morning.split_text("\n\n").list()
  var reports = List<Report>()
  for at, block in blocks {
    topic = topics.first_where(each_one => block == "Mossop, on {name_of(each_one)}:") else continue
    findings = blocks[at + 2].lines().map(line => {
      knowledge: Knowledge = match line.words().list()[1..] {
        ["had", "a", "plain", "view", ..] => :plain_view
        ["knows", "of", "it", ..] => :knows
        ["doesn't", "know", "of", "it", ..] => :unaware
        else => panic("a report says one of three things")
      }

      finding_for(topic, line.words().list()[0], knowledge)
    })

    reports.push(Report { topic, day, findings })
  }

  reports
}

// `name` is an incident's if the topic is a guest, and otherwise a guest's.
fn finding_for(topic: Topic, name: Str, knowledge: Knowledge) -> Finding {
  match (topic, Guest.from_name(name), Incident.from_name(name)) {
    (:guest(guest), _, some(incident)) | (:incident(incident), some(guest), _) => Finding {
      guest,
      incident,
      knowledge,
    }
    else => panic("that name doesn't belong in this report")
  }
}

// Whether the text has one of the guest's wordings of the cue.
pub fn says(text: Str, guest: Guest, cue: Cue, thing: Str = "") -> Bool {
  [0, 1, 2].any(turn => text.contains(voices.say(guest, cue, turn, thing)))
}

pub fn names(text: Str, incident: Incident) -> Bool {
  ["my", "the", "your"].any(whose => text.contains("{whose} {incident.name}"))
}

pub fn claims_plain_view(text: Str, guest: Guest, incident: Incident) -> Bool {
  names(text, incident)
    and ["my", "the", "your"].any(whose => says(text, guest, :saw, "{whose} {incident.name}"))
}

// Whether what "wait" prints says that the Duchess knows of the incident.
pub fn tells_duchess_knows(morning: Str, day: Day, incident: Incident) -> Bool {
  findings = reports_in(morning, day).flat_map(report => report.findings)
  is_reported = [Knowledge.plain_view, :knows].any(knowledge => {
    findings.has(Finding { guest: :duchess, incident, knowledge })
  })

  is_reported or post_in(morning).any(letter => {
    letter.paragraphs.any(text => names(text, incident) and is_from_duchess(text, letter.sender))
  })
}

// Whether a paragraph is her own, or repeats what she said.
fn is_from_duchess(text: Str, sender: Guest) -> Bool {
  things = Incident.all.flat_map(incident => {
    ["my", "the", "your"].map(whose => "{whose} {incident.name}")
  })

  sender == :duchess
    or text.contains(voices.say(sender, :compared_notes, other: "the Duchess"))
    or things.any(thing => text.starts_with(voices.say(sender, :was_told, 0, thing, "the Duchess")))
}

// The incidents that a reply complains were left out.
pub fn omissions_in(reply: Received) -> List<Incident> {
  (lead, _) = voices.say(reply.sender, :omission, thing: "|").cut('|')
  complaint = reply.paragraphs.first_where(text => text.starts_with(lead)) else return []
  Incident.all.filter(incident => names(complaint, incident))
}

pub fn answers_confession(text: Str, guest: Guest) -> Bool {
  says(text, guest, :admitted)
    or text.contains("You confess it")
    or text.contains("You have confessed it")
}

// What the page that "notes" prints has for one guest and one incident.
pub fn entry_in(notes: Str, guest: Guest, incident: Incident) -> Text {
  rows = notes.lines().map(line => line.words().list())
  row = rows.first_where(words => words.first() == incident.name) else panic("it has no row")
  row[1 + Int(guest)]
}

// The reports that "notes" lists under its table.
pub fn listed_reports(notes: Str) -> List<Report> {
  (_, some(list)) = notes.cut_text("WHAT MOSSOP HAS REPORTED\n\n") else return []
  var reports = List<Report>()
  for line in list.lines() {
    if topics.first_where(each_one => line[12..] == "On {name_of(each_one)}.") is some(topic) {
      reports.push(Report { topic, day: day_in(line), findings: [] })
    } else {
      edit report = reports[reports.size - 1]
      report.findings.extend(findings_in(line.trim(), report.topic))
    }
  }

  reports
}

// What a fresh sheet recalls of Mossop's reports on its reader, and the day of each.
pub fn reported_in(sheet: Str, reader: Guest) -> Map<Incident, (Day, Knowledge)> {
  var reported = Map<Incident, (Day, Knowledge)>()
  for part in sheet.split_text("Mossop reported on ").list()[1..] {
    for line in part.lines().filter(each_one => each_one.starts_with("  ")) {
      for finding in findings_in(line.trim(), :guest(reader)) {
        expect not reported.has(finding.incident)
        reported[finding.incident] = (day_in(part), finding.knowledge)
      }
    }
  }

  reported
}

fn day_in(line: Str) -> Day {
  for day in 0..=6 {
    if line.contains(day_name(day)) { return day }
  }

  panic("it names no day")
}

// Reads a line such as "Knew: hat, harp".
fn findings_in(line: Str, topic: Topic) -> List<Finding> {
  (heading, some(list)) = line.cut(':') else panic("it has no heading")
  knowledge: Knowledge = match heading {
    "Plain view" => :plain_view
    "Knew" => :knows
    "Didn't know" => :unaware
    else => panic("a report says one of three things")
  }

  list.split(',').map(name => finding_for(topic, name.trim(), knowledge))
}

// How the guest felt, if the notes or a fresh sheet say so.
pub fn mood_in(page: Str, guest: Guest) -> Text? {
  (_, rest) = page.replace("\n", " ").lower_ascii().cut_text("{guest.title.lower_ascii()} was ")
  "{try (try rest).split_in(ascii_set(" .")).first()}"
}

table headline(ending: Ending) -> Str {
  :triumph          => "A TRIUMPH."
  :invited          => "YOU ARE INVITED AGAIN."
  :only_the_duchess => "NOT INVITED. The Duchess would have had you"
  :only_the_county  => "NOT INVITED. Your friends speak up for you"
  :exile            => "NEVER INVITED AGAIN."
}

pub fn ending_in(sunday: Str) -> Ending {
  text = sunday.replace("\n", " ")
  [ending] = Ending.all.filter(each_one => text.contains(headline(each_one))) else {
    panic("a week has one ending")
  }

  ending
}

pub fn comes_before(page: Str, first: Str, second: Str) -> Bool {
  page.cut_text(first) is (_, some(rest)) and rest.contains(second)
}
