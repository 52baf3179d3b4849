// Courting, proposals and weddings.
part of village

// A question that was put to somebody, with what both of them believed just then.
pub data Proposal {
  when: Watch,
  occasion: Occasion,
  suitor: Person,
  asked: Person,
  suitors_opinion: Opinion,
  answer: Answer,
}

// The opinions that explain it, each with its holder, in the order that they're shown.
pub fn Proposal.opinions(self) -> List<(Person, Opinion)> {
  var opinions: List<(Person, Opinion)> = [(@asked, @answer.opinion)]
  if @answer.verdict is :prefers(rival) { opinions.push((@asked, rival)) }
  opinions + [(@suitor, @suitors_opinion)]
}

// Returns whether they spent the watch on it.
fn Village.court(edit self, villager: Person, edit rng: Rng) -> Bool {
  // The suit is chosen from their own mind, their company and the kind of year.
  claim before conduct.choose_suit(suitor, company, year, _) {
    suitor == (old self).mind_of(villager)
      and company == (old @chronicle).company_of(villager)
      and year == (old self).year()
  }

  // They court just when they chose to.
  claim result == (conduct.choose_suit returned some(_))
  claim result == (Village.propose called or Village.happen_beside called)

  // And it's the suit that they chose, to the one that they chose.
  claim before Village.propose(_, suitor, asked) {
    suitor == villager
      and last conduct.choose_suit returned some(:propose(chosen))
      and asked == chosen
  }

  claim before Village.happen_beside(_, _, told) {
    last conduct.choose_suit returned some(:declare(chosen))
      and told == Story { about: villager, topic: :feeling(chosen), tone: 2 }
  }

  suit = conduct.choose_suit(@mind_of(villager), @chronicle.company_of(villager), @year(), edit rng)
    else return false
  match suit {
    :propose(beloved) => @propose(villager, beloved)
    :declare(beloved) =>
      @happen_beside(villager, Story { about: villager, topic: :feeling(beloved), tone: 2 })
  }

  true
}

fn Village.proposal(self, suitor: Person, asked: Person, occasion: Occasion) -> Proposal {
  claim result.suitor == suitor and result.asked == asked and result.occasion == occasion
  claim result.answer == courtship.answer(@mind_of(asked), suitor, occasion, @year())
  claim result.suitors_opinion == opinion.form(@mind_of(suitor), asked)

  Proposal {
    when: @chronicle.now(),
    occasion,
    suitor,
    asked,
    suitors_opinion: opinion.form(@mind_of(suitor), asked),
    answer: courtship.answer(@mind_of(asked), suitor, occasion, @year()),
  }
}

fn Village.record(edit self, take proposal: Proposal) {
  @note(:proposal(@proposals.size))
  @proposals.push(proposal)
}

// The villagers who are there see how a proposal or a wedding turns out. The matchmaker has it from
// the notebook's entry for the proposal, wherever she is.
fn Village.witness_troth(edit self, about: Person, toward: Person, tone: Tone) {
  @chronicle.happen(
    @chronicle.place_of(about),
    Story { about, topic: :troth(toward), tone },
    folk.villagers,
  )
}

fn Village.propose(edit self, suitor: Person, asked: Person) {
  // Whatever the answer, it's kept with its reasons.
  claim @proposals == old @proposals + [(old self).proposal(suitor, asked, :proposal)]

  proposal = @proposal(suitor, asked, :proposal)
  if proposal.answer.verdict is :yes {
    // allow(slow-guard): there are at most four couples.
    @register.betroth(suitor, asked)
    @witness_troth(suitor, asked, story.promised)
  } else if proposal.answer.verdict is :not_yet(_) {
    @witness_troth(asked, suitor, story.put_off)
  } else {
    @witness_troth(asked, suitor, story.refused)
  }

  @record(proposal)
}

// At a feast each betrothed couple is asked once more, and either of them may have cooled, or have
// a doubt.
fn Village.hold_weddings(edit self) {
  // Every wedding, jilting and delay is kept with its reasons.
  claim before Village.record(_, vow) { Village.proposal returned vow }
  claim Village.record.calls.size == (old @register).couples.count(couple => not couple.is_married)

  for done, couple in @register.couples.filter(couple => not couple.is_married) {
    invariant Village.record.calls.size == done
    invariant every kept in @register.couples {
      any was in (old @register).couples { was.one == kept.one and was.other == kept.other }
    }

    vows = [
      @proposal(couple.one, couple.other, :altar),
      @proposal(couple.other, couple.one, :altar),
    ]
    if vows.first_where(vow => vow.answer.verdict is not :yes | :not_yet(_)) is some(refusal) {
      @register.break_off(couple.one)
      @witness_troth(refusal.asked, refusal.suitor, story.jilted)
      @record(refusal)
    } else if vows.first_where(vow => vow.answer.verdict is :not_yet(_)) is some(delay) {
      @witness_troth(delay.asked, delay.suitor, story.put_off)
      @record(delay)
    } else {
      @register.marry(couple.one)
      @witness_troth(couple.one, couple.other, story.married)
      @record(vows[0])
    }
  }
}

pub fn Village.fit_of(self, one: Person, other: Person) -> folk.Fit {
  folk.fit(@nature_of(one), @nature_of(other))
}

// The matchmaker wins with this many well-suited couples married.
pub const goal = 3

pub fn Village.good_matches(self) -> Size {
  @register.couples.count(
    couple => couple.is_married and @fit_of(couple.one, couple.other) is :well_suited
  )
}
