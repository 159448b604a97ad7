import ./events { Trouble }
import ./stories

fn lore_of(turns: [(Deed, List<Sign>)]) -> Lore {
  var lore = Lore()
  for (deed, signs) in turns {
    if lore.turns.size >= turn_count { break }
    lore.witness(Turn { trouble: deed.trouble else Trouble.lull, deeds: [deed], signs })
  }

  lore
}

fn beliefs(lore: Lore) -> List<Belief> { lore.handbook().map(custom => custom.belief) }

test "nothing is made of years in which nothing happens" {
  expect lore_of([(:bell, []), (:clamp, []), (:valve, [])]).customs.is_empty()
}

test "one deed is blamed for a nuisance, and the next is thanked for its going" {
  expect beliefs(lore_of([(:bell, [:eels]), (:clamp, [])])) == [
    Belief { deed: :bell, link: :brings, sign: :eels },
    Belief { deed: :clamp, link: :wards_off, sign: :eels },
  ]
}

// Nell, who is number 3, is taken on in 1910, and has the night watch in 1911.
fn eels_go_at_a_handover() -> List<(Deed, List<Sign>)> {
  [(:bell, []), (:bell, []), (:bell, []), (:bell, []), (:bell, [:eels]), (:clamp, [])]
}

test "a nuisance's going isn't witnessed by someone who was hired after it came" {
  ward = lore_of(eels_go_at_a_handover()).customs[1]
  expect ward.belief == Belief { deed: :clamp, link: :wards_off, sign: :eels }
  expect stories.staff_name(ward.witness) == "Albie"
}

test "a blessing's going is put down to nothing" {
  expect lore_of([(:bell, [:fountain]), (:clamp, [])]).customs.size == 1
}

test "a custom descends from the one that steered the keeper to it" {
  lore = lore_of([(:bell, [:eels]), (:ice, [:rust]), (:clamp, [:rust])])
  expect lore.customs.map(custom => custom.parent) == [none, some(0), none]
}

test "a disproved custom is the parent of the one that replaces it" {
  lore = lore_of([(:bell, [:eels]), (:bell, []), (:bell, [:fountain])])
  expect lore.customs.map(custom => (custom.fate, custom.parent))
    == [(:disproved, none), (:standing, some(0))]
}

test "a deed that was staged for a trial wasn't steered to by another custom" {
  var lore = lore_of([(:ice, [:fountain]), (:bell, [:eels]), (:bell, [])])
  lore.witness(Turn { trouble: :lull, deeds: [:ice, :bell], signs: [:fountain], tested: :bell })
  expect lore.customs.map(custom => (custom.belief.deed, custom.parent))
    == [(:ice, none), (:bell, none), (:bell, some(1))]
}

test "a rite that was staged for a trial didn't steer the keeper to another deed" {
  var lore = lore_of([(:ice, [:fountain])])
  lore.witness(Turn { trouble: :lull, deeds: [:bell, :ice], signs: [:fountain], tested: :ice })
  expect lore.customs.map(custom => (custom.belief.deed, custom.parent))
    == [(:ice, none), (:bell, none)]
}

test "a full handbook has room only for the valve" {
  deeds: List<Deed> = [:bell, :ice, :clamp, :relay, :books, :lunch, :well, :valve]
  var lore = Lore()
  for deed in deeds {
    lore.witness(Turn { trouble: :drought, deeds: [deed], signs: [:eels] })
  }

  expect beliefs(lore).map(belief => belief.deed) == deeds.filter(deed => deed != :well)
}

test "a custom leaves with its witness, unless it's written down or has become a ritual" {
  var lore = lore_of([(:bell, [:eels]), (:clamp, [:eels])])
  lore.change_keeper([], 2)
  expect lore.customs.map(custom => custom.fate) == [:forgotten, :standing]
  lore.change_keeper([:clamp], 3)
  expect lore.customs[1].fate == :standing

  var hardened = lore_of([(:bell, [:eels]), (:bell, [:eels]), (:bell, [:eels]), (:bell, [:eels])])
  hardened.change_keeper([], 9)
  expect hardened.customs[0].fate == :standing
}

test "the handbook never has two customs about one deed" (turns: [(Deed, List<Sign>)]) {
  deeds = beliefs(lore_of(turns)).map(belief => belief.deed)
  expect Set.of(deeds).size == deeds.size
}
