// The parish register: who is promised or married to whom.
import bytes { Bytes }
import ./folk { Person }

pub data Couple { one: Person, other: Person, is_married: Bool = false }

pub fn Couple.has(self, person: Person) -> Bool { @one == person or @other == person }

pub type Register { pub readonly couples: List<Couple> = [] }
  // Nobody is promised or married to two people.
  // allow(slow-guard): there are at most four couples.
  claim every at in 0..@couples.size {
    every before in 0..at {
      not @couples[before].has(@couples[at].one) and not @couples[before].has(@couples[at].other)
    }
  }

  // Nor to their own kin.
  claim every couple in @couples { couple.one.home != couple.other.home }

pub Register is Bytes

pub fn Register.new() -> Register { Register {} }

pub fn Register.is_free(self, person: Person) -> Bool {
  not @couples.any(couple => couple.has(person))
}

pub fn Register.is_married(self, person: Person) -> Bool {
  @couples.any(couple => couple.is_married and couple.has(person))
}

pub fn Register.betroth(edit self, one: Person, other: Person) {
  require @is_free(one) and @is_free(other) and one.may_marry(other)

  @couples.push(Couple { one, other })
}

pub fn Register.marry(edit self, person: Person) {
  at = @couples.find_where(couple => couple.has(person)) else panic("they aren't betrothed")
  @couples[at].is_married = true
}

// A marriage can't be broken off.
pub fn Register.break_off(edit self, person: Person) {
  @couples.retain(couple => couple.is_married or not couple.has(person))
}

test "a betrothal can be broken off, and a marriage can't" {
  var register = Register.new()
  register.betroth(:ada, :dunn)
  register.betroth(:bram, :elsa)
  register.marry(:dunn)
  expect folk.singles.filter(single => register.is_married(single)) == [:ada, :dunn]
  register.break_off(:ada)
  register.break_off(:elsa)
  expect register.couples == [Couple { one: :ada, other: :dunn, is_married: true }]
  expect register.is_free(:bram) and not register.is_free(:dunn)
}
