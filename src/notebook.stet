// What the player remembers, and has gathered from the post and from Mossop. It's given nothing
// else, so it can't leak a secret.
import ./calendar { Day, day_name }
import ./enquiries { Finding, Knowledge, Report }
import ./evening { Recollection }
import ./grids
import ./guests { Guest }
import ./incidents { Incident }
import ./letters { Sentence }
import ./minds { Mind }
import ./opinions { Opinion }
import ./prose { hanging, paragraph }
import ./servants
import ./verdicts
import ./weeks { Mail }

const key = "Each ! is a measure of resentment. A sentence that works removes two, or three if it flatters, and a guest will overlook one in all. A - is something that they didn't know of, and (wasp) is forgiven on that excuse."

const reports_key = "By Mossop's account, \"plain\" is a plain view, and \"knows\" is something glimpsed, heard of or read. Either may have been forgiven."

pub const all_six_warning = "The Duchess knows of all six. Her invitation is past praying for.\n"

pub type Notebook {
  last_heard: Map<Guest, Mind> = Map(),
  replied: Set<Guest> = Set(),
  pub readonly reports: List<Report> = [],
  // What the player has been shown that the Duchess knows of. She may know of more.
  pub readonly known_to_duchess: Set<Incident> = Set(),
}
  claim every method { keeps_warning(old self, self) }

pub spec fn keeps_warning(before: Notebook, after: Notebook) -> Bool {
  if before.is_warning_due() { after.is_warning_due() }
}

pub fn Notebook.new() -> Notebook { Notebook {} }

pub fn Notebook.record_recollection(edit self, memory: Recollection) {
  if memory.guest == :duchess and memory.did_notice { @known_to_duchess.add(memory.incident) }
}

// A letter is read as soon as it's sent.
pub fn Notebook.record_sent(edit self, reader: Guest, letter: [Sentence]) {
  claim every incident in @known_to_duchess {
    (old @known_to_duchess).has(incident)
      or (reader == :duchess and minds.mentions(letter, incident))
  }

  if reader == :duchess {
    @known_to_duchess.extend(letter.map(sentence => sentence.incident))
  }
}

// A guest's first reply shows all that they know, and later post shows each change. A note from
// someone who has never replied shows only their mood.
pub fn Notebook.record_mail(edit self, mail: Mail) {
  claim every incident in @known_to_duchess {
    (old @known_to_duchess).has(incident) or shows_duchess_knows(mail, incident)
  }

  guest = mail.mind.guest
  @last_heard[guest] = mail.mind
  if mail.reply is not none { @replied.add(guest) }
  @known_to_duchess.extend(Incident.all.filter(incident => shows_duchess_knows(mail, incident)))
}

// Gossip is known to both who shared it. Her own reply names all that she knows, unless an earlier
// one did. Anyone else's says who told them of an incident, but only of one that it answers.
pub fn shows_duchess_knows(mail: Mail, incident: Incident) -> Bool {
  is_hers = mail.mind.guest == :duchess
  is_her_gossip = mail.postscripts.any(postscript => {
    postscript.news.incident() == incident and (is_hers or postscript.informant == :duchess)
  })

  if is_her_gossip { return true }
  reply = mail.reply else return false
  opinion = mail.mind.opinion(incident)
  if is_hers { return opinion.is_known() }
  opinion.source == :told(:duchess)
    and reply.reaction.remarks.any(remark => remark.sentence.incident == incident)
}

pub fn Notebook.record_report(edit self, report: Report) {
  claim every incident in @known_to_duchess {
    (old @known_to_duchess).has(incident) or any finding in report.findings {
      finding.guest == :duchess and finding.incident == incident and finding.knowledge != :unaware
    }
  }

  @reports.push(report)
  for finding in report.findings {
    if finding.guest == :duchess and finding.knowledge != :unaware {
      @known_to_duchess.add(finding.incident)
    }
  }
}

// It goes by what the player has been shown, since what she really knows is a secret until Sunday.
pub fn Notebook.is_warning_due(self) -> Bool {
  Incident.all.count(incident => @known_to_duchess.has(incident)) >= 6
}

pub fn Notebook.page(self, chain: [Incident]) -> Text {
  grid = grids.of_incidents(chain, (guest, incident) => @cell(guest, incident))
  moods = @last_heard.map((_, mind) => mood_text(mind)).join(" ")
  full_key = if @reports.is_empty() { key } else { "{key} {reports_key}" }
  footnotes = paragraph("{full_key}\n\n{moods}".trim_end())
  warning = if @is_warning_due() { "\n{all_six_warning}" } else { "" }
  "YOUR NOTES, FROM THEIR LAST LETTERS\n\n{grid}\n{footnotes}{warning}{@report_list()}"
}

// Guests never forget, so a report from before their last letter can't disagree with a - in it.
fn Notebook.cell(self, guest: Guest, incident: Incident) -> Text {
  heard = if @replied.has(guest) { entry(@last_heard[guest].opinion(incident)) } else { "?" }
  if heard is "?" | "-" and @latest_finding(guest, incident) is some((_, finding)) {
    return mark(finding.knowledge)
  }

  heard
}

fn Notebook.latest_finding(self, guest: Guest, incident: Incident) -> (Day, Finding)? {
  for report in reverse @reports {
    for finding in report.findings {
      if finding.guest == guest and finding.incident == incident { return (report.day, finding) }
    }
  }

  none
}

fn Notebook.report_list(self) -> Text {
  if @reports.is_empty() { return "" }
  var list = "\nWHAT MOSSOP HAS REPORTED\n\n"
  for report in @reports {
    facts = servants.summary(report.topic, report.findings)
    list.add(
      hanging(
        "  {day_name(report.day).pad_end(10)}",
        "On {servants.subject(report.topic)}.\n{facts}",
      )
    )
  }

  list
}

// What's still open between the player and one guest, for when they begin a letter. Until the
// guest has replied, the player's `recollection` of them has to do.
pub fn Notebook.reminder(self, guest: Guest, recollection: Str) -> Text {
  mind = @last_heard.get(guest) else return recollection
  if not @replied.has(guest) { return "{mood_text(mind)} {recollection}" }
  var grievances = List<Text>()
  for incident in Incident.all {
    opinion = mind.opinion(incident)
    if not opinion.is_resented() { continue }
    admitted = if opinion.is_admitted { " (admitted)" } else { "" }
    grievances.push("{incident.name} {entry(opinion)}{admitted}")
  }

  if grievances.is_empty() { return mood_text(mind) }
  "{mood_text(mind)} Unforgiven: {grievances.join(", ")}"
}

// Mossop's latest word on one guest, for when the player begins a letter. A reply says all the
// rest, but needn't give away a plain view.
pub fn Notebook.reported_of(self, guest: Guest) -> Text {
  var latest = Incident.all.filter_map(incident => @latest_finding(guest, incident))
  if @replied.has(guest) {
    latest.retain(((_, finding)) => finding.knowledge == :plain_view)
  }

  latest.sort_by(((day, _)) => day)
  var text = ""
  for same_day in latest.chunks_by(((day, _)) => day) {
    facts = servants.summary(:guest(guest), same_day.map(((_, finding)) => finding))
    text.add("Mossop reported on {day_name(same_day[0].0)}:\n{hanging("  ", facts)}")
  }

  text
}

fn entry(opinion: Opinion) -> Text {
  if opinion.is_resented() { return "!".repeat(opinion.grudge) }
  if not opinion.is_known() { return "-" }
  if opinion.story is :believed(excuse) { "({excuse.name})" } else { "forgiven" }
}

table mark(knowledge: Knowledge) -> Str {
  :plain_view => "plain"
  :knows      => "knows"
  :unaware    => "-"
}

fn mood_text(mind: Mind) -> Text {
  is_lost = mind.is_slandered() or mind.last_straw() is not none
  mood = if is_lost { "lost to you for good" } else { verdicts.mood(mind).name }
  "{prose.capitalized(mind.guest.title)} was {mood}."
}
