// What one animal has learned about the cook's noises.

// `earshot` is how many steps away a sound can be heard. Nothing muffles it.
pub table Sound | earshot: Int {
  gong          | 9
  whistle       | 5
  pail          | 3
}

pub const max_trust = 9
pub const trust_gained = 3
pub const trust_lost = 1

pub type Trust = Int where 0 <= it <= max_trust

pub type Mind {
  trusts: [Trust; 3],
  pub readonly heard: Sound? = none,  // the sound that it has just heard, and has yet to judge
}

pub fn Mind.new(gong: Trust = 0, whistle: Trust = 0, pail: Trust = 0) -> Mind {
  Mind { trusts: [gong, whistle, pail] }
}

pub fn Mind.trust(self, sound: Sound) -> Trust { @trusts[Int(sound)] }

// If several sounds share the highest trust, it follows each of them.
fn Mind.follows(self, sound: Sound) -> Bool {
  claim result == (@trust(sound) > 0 and every other: Sound { @trust(other) <= @trust(sound) })

  @trust(sound) > 0 and @trusts.all(trust => trust <= @trust(sound))
}

// Whether it has just heard a sound that it follows.
pub fn Mind.is_called(self) -> Bool { @heard is some(sound) and @follows(sound) }

// Whether hearing this sound next would call it. That would first fade a sound it has yet to judge.
pub fn Mind.will_follow(self, sound: Sound) -> Bool {
  var later = copy self
  later.learn(got_food: false, hears: sound)
  later.is_called()
}

// Takes in one move of the cook's. That settles the sound before it, by whether food came, and the
// move may be a new sound itself.
pub fn Mind.learn(edit self, got_food: Bool, hears: Sound?) {
  if @heard is some(sound) {
    edit trust = @trusts[Int(sound)]
    trust = if got_food { min(trust + trust_gained, max_trust) } else { max(trust - trust_lost, 0) }
  }

  @heard = hears
}

test "food just after a sound builds trust in it, up to 9" {
  var mind = Mind(gong: 2)
  for expected in [3, 6, 9, 9] {
    mind.learn(false, :pail)
    mind.learn(true, none)
    expect mind == Mind(gong: 2, pail: expected)
  }
}

test "a sound that brings nothing fades, down to 0" {
  var mind = Mind(gong: 2, pail: 1)
  for expected in [1, 0, 0] {
    mind.learn(false, :gong)
    mind.learn(false, none)
    expect mind == Mind(gong: expected, pail: 1)
  }
}

test "of two sounds before food, only the second gets the credit" {
  var mind = Mind(gong: 2)
  mind.learn(false, :gong)
  mind.learn(false, :whistle)
  mind.learn(true, none)
  expect mind == Mind(gong: 1, whistle: 3)
}

expect Sound.all.filter(sound => Mind(2, 3, 1).follows(sound)) == [:whistle]
expect Sound.all.filter(sound => Mind(3, 1, 3).follows(sound)) == [:gong, :pail]
expect not Mind().follows(each(Sound.all))
