// What one guest thinks about one incident. Only this module can change that.
import ./evening { View }
import ./guests { Guest }
import ./letters { Excuse }

pub type Source = witnessed(View) | told(Guest) | read

// Once an excuse has been exposed, no other is believed for that incident.
pub type Story = unexcused | believed(Excuse) | exposed

pub type Points = Int where 2 <= it <= 9

pub type Opinion {
  pub readonly source: Source? = none,
  pub readonly grudge: Int = 0,
  pub readonly story: Story = :unexcused,
  pub readonly is_admitted: Bool = false,
  // What the believed excuse and the admission have taken off, which an exposure would give back.
  pub readonly credit: Int = 0,
  // The omissions that an excuse has covered, which an exposure would add.
  pub readonly spared: Int = 0,
}
  claim @grudge >= 0 and @credit >= 0 and @spared >= 0
  // An admission that didn't settle the incident was worth its full relief.
  claim if @is_admitted and @grudge > 0 { @credit >= 2 }
  // What isn't known isn't resented.
  claim if @source is none { @grudge == 0 and @story is :unexcused and not @is_admitted }
  claim every method { may_become(old self, self) }
  claim every method { exposure_costs(old self, self) }

// The step that exposes an excuse leaves more for an admission to mend, even though the incident
// may then be admitted afresh. This says nothing of later steps. That being caught out never pays
// over several letters is only tested, in minds.tests.
pub spec fn exposure_costs(before: Opinion, after: Opinion) -> Bool {
  if before.story is not :exposed and after.story is :exposed {
    left_by_admission(after) > left_by_admission(before)
  }
}

// What would still be resented if the incident were admitted now.
pub spec fn left_by_admission(opinion: Opinion) -> Int {
  if opinion.is_admitted { opinion.grudge } else { max(opinion.grudge - 2, 0) }
}

// The ways that an opinion may change, over one step or many.
pub spec fn may_become(before: Opinion, after: Opinion) -> Bool {
  keeps_source = before.source is none or after.source == before.source
  stays_exposed = before.story is not :exposed or after.story is :exposed
  was_forgiven = before.source is not none and before.grudge == 0
  stays_forgiven = after.grudge == 0 and after.story == before.story
  is_caught_out = before.story is :believed(_) and after.story is :exposed
  keeps_source and stays_exposed and (not was_forgiven or stays_forgiven or is_caught_out)
}

pub fn Opinion.new() -> Opinion { Opinion {} }

pub fn Opinion.is_known(self) -> Bool { @source is not none }
pub fn Opinion.is_resented(self) -> Bool { @grudge > 0 }
pub fn Opinion.is_forgiven(self) -> Bool { @is_known() and @grudge == 0 }
pub fn Opinion.saw_plainly(self) -> Bool { @source is some(:witnessed(:plain)) }

// Whether the incident was forgiven in an `earlier` opinion, and that hasn't been taken back.
pub fn Opinion.is_settled_since(self, earlier: Opinion) -> Bool {
  earlier.is_forgiven() and @story == earlier.story
}

// Hearing of an incident a second time changes nothing.
pub fn Opinion.learn(edit self, source: Source, offense: Points) {
  if @is_known() { return }
  @source = source
  @grudge = offense
}

pub fn Opinion.soften(edit self, relief: Points) { @grudge = max(@grudge - relief, 0) }

// Unlike amends and blame, this relief lasts only while the guest takes the player at their word.
fn Opinion.soften_on_trust(edit self, relief: Points) {
  @credit += min(relief, @grudge)
  @soften(relief)
}

pub fn Opinion.bristle(edit self) {
  if @is_resented() { @grudge += 1 }
}

pub fn Opinion.spare_omission(edit self) { @spared += 1 }

pub fn Opinion.accept_admission(edit self, relief: Points) {
  proved require @is_known()

  @soften_on_trust(relief)
  @is_admitted = true
}

pub fn Opinion.believe(edit self, excuse: Excuse, relief: Points) {
  proved require @is_resented() and @story is :unexcused

  @story = :believed(excuse)
  @soften_on_trust(relief)
}

// The excuse and the admission are undone. The offense returns, a little worse than it would have
// been without them, and has to be admitted afresh.
pub fn Opinion.expose(edit self, offense: Points) {
  proved require @is_resented() or @story is :believed(_)

  @story = :exposed
  @grudge = max(@grudge + @credit, offense) + 1 + @spared
  @credit = 0
  @spared = 0
  @is_admitted = false
}
