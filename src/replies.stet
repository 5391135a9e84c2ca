// Words the guests' letters.
import ./asides { Asides }
import ./guests { Guest }
import ./incidents { Incident }
import ./minds { Disproof, Mind, Remark }
import ./opinions { Opinion }
import ./prose { capitalized, paragraph }
import ./verdicts
import ./voices { Cue, say }
import ./weeks { Mail, Postscript, Reply }

pub fn mail_text(mail: Mail, edit asides: Asides) -> Text {
  guest = mail.mind.guest
  var paragraphs: List<Text> = [voices.greeting(guest)]
  if mail.reply is some(reply) {
    paragraphs.append(reply_paragraphs(reply, edit asides))
    paragraphs.push("{closing(reply.after)}\n{voices.signature(guest)}")
    for index, gossip in gossip_paragraphs(mail, edit asides) {
      paragraphs.push("{"P.".repeat(index + 1)}S. {gossip}")
    }

    if verdicts.mood(mail.mind) != verdicts.mood(reply.after) {
      paragraphs.push("Disregard my compliments above. {closing(mail.mind)}")
    }
  } else {
    paragraphs.append(gossip_paragraphs(mail, edit asides))
    paragraphs.push("{closing(mail.mind)}\n{voices.signature(guest)}")
  }

  paragraph(paragraphs.join("\n\n"))
}

// One for each incident that the letter mentioned, and one for what it left out.
fn reply_paragraphs(reply: Reply, edit asides: Asides) -> List<Text> {
  guest = reply.after.guest
  var paragraphs = List<Text>()
  for incident in Incident.all {
    remarks = reply.reaction.remarks.filter(remark => remark.sentence.incident == incident)
    if remarks.is_empty() { continue }

    turn = reply.before.sentences.size + paragraphs.size
    var lines: List<Text> = [opening(reply.before, incident, turn, edit asides)]
    for remark in remarks.sorted_by(each_one => each_one.sentence.gesture != :admit) {
      lines.push(remark_text(guest, remark, turn))
    }

    after = reply.after.opinion(incident)
    if reply.after.last_straw() == incident {
      lines.push(voices.last_straw)
    } else if not after.is_settled_since(reply.before.opinion(incident)) {
      lines.push(say(guest, standing(after), turn))
    }

    paragraphs.push(lines.join(" "))
  }

  if not reply.reaction.omissions.is_empty() {
    things = prose.listed(reply.reaction.omissions.map(incident => thing(guest, incident)))
    paragraphs.push(say(guest, :omission, thing: things))
  }

  if paragraphs.is_empty() {
    paragraphs.push("Thank you for your note. I cannot think what prompted it.")
  }

  paragraphs
}

// What the writer calls an incident.
fn thing(writer: Guest, incident: Incident) -> Text {
  whose = match incident.owner {
    none => "your"
    some(owner) => if owner == writer { "my" } else { "the" }
  }

  "{whose} {incident.name}"
}

// Names the incident, and says how the guest came to know of it.
fn opening(before: Mind, incident: Incident, turn: Size, edit asides: Asides) -> Text {
  guest = before.guest
  subject = thing(guest, incident)
  if minds.mentions(before.sentences, incident) { return "You return to {subject}." }
  match before.opinion(incident).source {
    none | some(:read) => "{say(guest, :astonished, turn, subject)}{asides.of_learner(incident, incident.owner == guest)}"
    some(:witnessed(:plain)) => "{say(guest, :saw, turn, subject)}{asides.of_witness(incident)}"
    some(:witnessed(:glimpse)) => say(guest, :glimpsed, turn, subject)
    some(:told(teller)) => say(guest, :was_told, turn, subject, teller.title)
  }
}

fn remark_text(guest: Guest, remark: Remark, turn: Size) -> Text {
  if remark.reception == :unheeded { return voices.unheeded(remark.sentence.gesture) }
  match remark.sentence.gesture {
    :admit => match remark.reception {
      :needless => "You confess it, but it is already forgiven."
      :repeated => "You have confessed it before, and it does not improve with repetition."
      else => say(guest, :admitted, turn)
    }
    :excuse(excuse) => match remark.reception {
      :needless => "There was no need to bring {excuse.title} into it."
      :repeated => "You have already had the use of {excuse.title}."
      :contradicted => "Now it is {excuse.title}? That is not what you told me before."
      :distrusted => "You now plead {excuse.title}, but I have done with your excuses for it."
      :seen_through => say(guest, :disbelieved, turn, other: excuse.title)
      :flattering => say(guest, :touched, turn, other: excuse.title)
      else => say(guest, :believed, turn, other: excuse.title)
    }
    :blame(scapegoat) => match remark.reception {
      :needless => "It is too late to bring {scapegoat.title} into it."
      :repeated => "{capitalized(scapegoat.title)} cannot have done everything."
      :affronted => say(guest, :affronted, turn)
      :seen_through => say(guest, :blame_rejected, turn, other: scapegoat.title)
      :flattering => say(guest, :blame_relished, turn, other: scapegoat.title)
      else => say(guest, :blame_accepted, turn, other: scapegoat.title)
    }
    :amends => match remark.reception {
      :needless => "No amends were needed, but I shall not stop you."
      else => say(guest, :compensated, turn)
    }
  }
}

fn standing(opinion: Opinion) -> Cue {
  match opinion.grudge {
    0 => :forgiven
    1 => :rankles
    else => :unforgiven
  }
}

fn closing(mind: Mind) -> Text {
  cue: Cue = match verdicts.mood(mind) {
    :warm => :warm
    :civil => :civil
    :cold => :cold
    :furious => :furious
  }

  grievance = if mind.is_slandered() {
    "You blamed me, and that I shall never forgive. "
  } else {
    ""
  }

  "{grievance}{say(mind.guest, cue)}"
}

// A paragraph for each guest that the writer has met.
fn gossip_paragraphs(mail: Mail, edit asides: Asides) -> List<Text> {
  guest = mail.mind.guest
  var paragraphs = List<Text>()
  for heard in mail.postscripts.chunks_by(postscript => postscript.informant) {
    var lines: List<Text> = [say(guest, :compared_notes, other: heard[0].informant.title)]
    for index, postscript in heard { lines.push(news_text(guest, postscript, index, edit asides)) }
    paragraphs.push(lines.join(" "))
  }

  paragraphs
}

fn news_text(guest: Guest, postscript: Postscript, turn: Size, edit asides: Asides) -> Text {
  pronoun = if postscript.informant is :colonel | :bishop { "He" } else { "She" }
  match postscript.news {
    :learned(incident) => {
      lead = if turn == 0 { "I now know about" } else { "I also learn of" }
      "{lead} {thing(guest, incident)}.{asides.of_learner(incident, incident.owner == guest)}"
    }
    :slandered(incident) => "It seems that you are blaming ME for {thing(guest, incident)}."
    :exposed(incident, disproof) => {
      "{pronoun} {disproof_text(disproof, thing(guest, incident))} {say(guest, :deceived, turn)}"
    }
  }
}

fn disproof_text(disproof: Disproof, subject: Str) -> Text {
  match disproof {
    :eyewitness =>
      "had a plain view of {subject}, and laughed at your excuse until the cups rattled."
    :other_excuse(excuse) =>
      "was told that you put {subject} down to {excuse.title}. We laid your letters side by side."
    :warning => "has already caught you fibbing about {subject}."
  }
}
