type Few = Int where 0 <= it <= 12

const six = Membership { number: 1, ring: [3, 0, 5, 1, 4, 2] }

test "the first membership has every panel once" (count: Few, seed: u8) {
  var rng = random.new(seed)
  first = Membership.first(count, edit rng)
  expect first.number == 1
  expect first.ring.sorted() == List.filled_by(count, id => PanelId(id))
}

test "a change keeps the order of the rest" {
  expect six.after(Change { removed: [0, 4] }, six.ring)
    == Membership { number: 2, ring: [3, 5, 1, 2] }
}

test "a panel that comes back takes its old place" {
  four = six.after(Change { removed: [0, 4] }, six.ring)
  expect four.after(Change { removed: [1], added: [0] }, six.ring)
    == Membership { number: 3, ring: [3, 0, 5, 2] }
}

test "observers follow their subject around the ring" {
  expect six.observers(0, 3, Set()) == [0, 5, 1]
  expect six.observers(4, 3, Set()) == [2, 3, 0]
  expect six.observers(4, 9, Set()) == [2, 3, 0, 5, 1]
}

test "the next panels stand in for suspects" {
  suspects: List<PanelId> = [0, 1]
  expect six.observers(0, 3, Set.of(suspects)) == [5, 4, 2]
}

test "a panel probes just those that count on its reports" (count: Few, suspected: List<Few>) {
  suspects = Set.of(suspected.map(id => PanelId(id)))
  for at, observer in six.ring {
    if suspects.has(observer) { continue }
    for position, subject in six.ring {
      expect six.subjects(at, count, suspects).has(subject)
        == six.observers(position, count, suspects).has(observer)
    }
  }
}

test "a member's trusted usual observers are the first of its observers" (
  count: Few,
  suspected: List<Few>,
) {
  suspects = Set.of(suspected.map(id => PanelId(id)))
  for position, trusted_count in six.trusted_usual_counts(count, suspects) {
    expect six.observers(position, count, suspects)[..trusted_count]
      == six.observers(position, count, Set()).filter(id => not suspects.has(id))
  }
}
