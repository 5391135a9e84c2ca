// What the player remembers, and has gathered from the post and from Mossop. A piece of mail
// carries its writer's whole mind, secrets and all, so `record_mail` has to keep only what the
// letter shows. Whatever is kept here may then be printed.
import ./calendar { Day, day_name }
import ./enquiries { Finding, Knowledge, Report }
import ./evening { Recollection, chain_size }
import ./grids
import ./guests { Guest }
import ./incidents { Incident }
import ./letters { Excuse, Sentence }
import ./minds { Mind }
import ./opinions { Opinion }
import ./prose { hanging, paragraph }
import ./servants
import ./verdicts { Mood }
import ./weeks { Mail }

const key = "Each ! is a measure of resentment. A sentence that works removes two, or three if it flatters, and a guest will overlook one in all. A - is something that they didn't know of, and (wasp) is forgiven on that excuse."

const reports_key = "By Mossop's account, \"plain\" is a plain view, and \"knows\" is something glimpsed, heard of or read. Either may have been forgiven."

pub const all_six_warning = "The Duchess knows of all six. Her invitation is past praying for.\n"

// How a guest's last letter left things, as a whole and for one incident.
type Standing = lost | mood(Mood)
type Entry = unaware | resented(points: Int, is_admitted: Bool) | excused(Excuse) | forgiven

pub type Notebook {
  standings: Map<Guest, Standing> = Map(),
  // Only a guest who has replied has a column. It has an entry for each of `Incident.all`.
  columns: Map<Guest, List<Entry>> = Map(),
  pub readonly reports: List<Report> = [],
  // What the player has been shown that the Duchess knows of. She may know of more.
  pub readonly known_to_duchess: Set<Incident> = Set(),
}
  claim every method { keeps_warning(old self, self) }

pub spec fn keeps_warning(before: Notebook, after: Notebook) -> Bool {
  if before.is_warning_due() { after.is_warning_due() }
}

pub fn Notebook.new() -> Notebook { Notebook {} }

pub fn Notebook.record_recollection(edit self, memory: Recollection) {
  if memory.guest == :duchess and memory.did_notice { @known_to_duchess.add(memory.incident) }
}

// A letter is read as soon as it's sent.
pub fn Notebook.record_sent(edit self, reader: Guest, letter: [Sentence]) {
  claim every incident in @known_to_duchess {
    (old @known_to_duchess).has(incident)
      or (reader == :duchess and minds.mentions(letter, incident))
  }

  if reader == :duchess {
    @known_to_duchess.extend(letter.map(sentence => sentence.incident))
  }
}

// A guest's first reply shows all that they know, and later post shows each change. A note from
// someone who has never replied shows only their mood.
pub fn Notebook.record_mail(edit self, mail: Mail) {
  claim every incident in @known_to_duchess {
    (old @known_to_duchess).has(incident) or shows_duchess_knows(mail, incident)
  }

  guest = mail.mind.guest
  @standings[guest] = standing_with(mail.mind)
  if mail.reply is not none or @columns.has(guest) {
    @columns[guest] = Incident.all.map(incident => entry_for(mail.mind.opinion(incident)))
  }

  @known_to_duchess.extend(Incident.all.filter(incident => shows_duchess_knows(mail, incident)))
}

fn standing_with(mind: Mind) -> Standing {
  is_lost = mind.is_slandered() or mind.last_straw() is not none
  if is_lost { :lost } else { :mood(verdicts.mood(mind)) }
}

fn entry_for(opinion: Opinion) -> Entry {
  if opinion.is_resented() { return :resented(opinion.grudge, opinion.is_admitted) }
  if not opinion.is_known() { return :unaware }
  if opinion.story is :believed(excuse) { :excused(excuse) } else { :forgiven }
}

// Gossip is known to both who shared it. Her own reply names all that she knows, unless an earlier
// one did. Anyone else's says who told them of an incident, but only of one that it answers.
pub fn shows_duchess_knows(mail: Mail, incident: Incident) -> Bool {
  is_hers = mail.mind.guest == :duchess
  is_her_gossip = mail.postscripts.any(postscript => {
    postscript.news.incident() == incident and (is_hers or postscript.informant == :duchess)
  })

  if is_her_gossip { return true }
  reply = mail.reply else return false
  opinion = mail.mind.opinion(incident)
  if is_hers { return opinion.is_known() }
  opinion.source == :told(:duchess)
    and reply.reaction.remarks.any(remark => remark.sentence.incident == incident)
}

pub fn Notebook.record_report(edit self, report: Report) {
  claim every incident in @known_to_duchess {
    (old @known_to_duchess).has(incident) or any finding in report.findings {
      finding.guest == :duchess and finding.incident == incident and finding.knowledge != :unaware
    }
  }

  @reports.push(report)
  for finding in report.findings {
    if finding.guest == :duchess and finding.knowledge != :unaware {
      @known_to_duchess.add(finding.incident)
    }
  }
}

// It goes by what the player has been shown, since what she really knows is a secret until Sunday.
pub fn Notebook.is_warning_due(self) -> Bool {
  Incident.all.count(incident => @known_to_duchess.has(incident)) >= chain_size
}

pub fn Notebook.page(self, chain: [Incident]) -> Text {
  grid = grids.of_incidents(chain, (guest, incident) => @cell(guest, incident))
  moods = @standings.map((guest, standing) => standing_text(guest, standing)).join(" ")
  full_key = if @reports.is_empty() { key } else { "{key} {reports_key}" }
  footnotes = paragraph("{full_key}\n\n{moods}".trim_end())
  warning = if @is_warning_due() { "\n{all_six_warning}" } else { "" }
  "YOUR NOTES, FROM THEIR LAST LETTERS\n\n{grid}\n{footnotes}{warning}{@report_list()}"
}

// A report fills in only what the post hasn't shown a guest to know. Guests never forget, so one
// from before their last letter can't disagree with that letter.
fn Notebook.cell(self, guest: Guest, incident: Incident) -> Text {
  entry = @columns.get(guest).map(column => column[Int(incident)])
  if entry is none | some(:unaware) and @latest_finding(guest, incident) is some((_, finding)) {
    return finding_mark(finding.knowledge)
  }

  entry.map(entry_mark) else "?"
}

fn Notebook.latest_finding(self, guest: Guest, incident: Incident) -> (Day, Finding)? {
  for report in reverse @reports {
    for finding in report.findings {
      if finding.guest == guest and finding.incident == incident { return (report.day, finding) }
    }
  }

  none
}

fn Notebook.report_list(self) -> Text {
  if @reports.is_empty() { return "" }
  var list = "\nWHAT MOSSOP HAS REPORTED\n\n"
  for report in @reports {
    facts = servants.summary(report.topic, report.findings)
    list.add(
      hanging(
        "  {day_name(report.day).pad_end(10)}",
        "On {servants.subject(report.topic)}.\n{facts}",
      )
    )
  }

  list
}

// What's still open between the player and one guest, for when they begin a letter. Until the
// guest has replied, the player's `recollection` of them has to do.
pub fn Notebook.reminder(self, guest: Guest, recollection: Str) -> Text {
  mood = standing_text(guest, @standings.get(guest) else return recollection)
  column = @columns.get(guest) else return "{mood} {recollection}"
  var grievances = List<Text>()
  for incident in Incident.all {
    entry = column[Int(incident)]
    :resented(_, is_admitted) = entry else continue
    admitted = if is_admitted { " (admitted)" } else { "" }
    grievances.push("{incident.name} {entry_mark(entry)}{admitted}")
  }

  if grievances.is_empty() { return mood }
  "{mood} Unforgiven: {grievances.join(", ")}"
}

// Mossop's latest word on one guest, for when the player begins a letter. A reply says all the
// rest, but needn't give away a plain view.
pub fn Notebook.reported_of(self, guest: Guest) -> Text {
  var latest = Incident.all.filter_map(incident => @latest_finding(guest, incident))
  if @columns.has(guest) {
    latest.retain(((_, finding)) => finding.knowledge == :plain_view)
  }

  latest.sort_by(((day, _)) => day)
  var text = ""
  for same_day in latest.chunks_by(((day, _)) => day) {
    facts = servants.summary(:guest(guest), same_day.map(((_, finding)) => finding))
    text.add("Mossop reported on {day_name(same_day[0].0)}:\n{hanging("  ", facts)}")
  }

  text
}

fn entry_mark(entry: Entry) -> Text {
  match entry {
    :unaware => "-"
    :resented(points, _) => "!".repeat(points)
    :excused(excuse) => "({excuse.name})"
    :forgiven => "forgiven"
  }
}

table finding_mark(knowledge: Knowledge) -> Str {
  :plain_view => "plain"
  :knows      => "knows"
  :unaware    => "-"
}

fn standing_text(guest: Guest, standing: Standing) -> Text {
  state = if standing is :mood(mood) { mood.name } else { "lost to you for good" }
  "{prose.capitalized(guest.title)} was {state}."
}
