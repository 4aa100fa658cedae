import random

type Letter { from: PanelId, to: PanelId, message: Message }

// Members that vote over a network which the test controls.
type Hall { elections: List<Election>, in_flight: List<Letter> = [], proposals: List<Change> = [] }

fn Hall.new(size: Size) -> Hall {
  members = List.filled_by(size, id => PanelId(id))
  Hall { elections: members.map(id => Election(id, members)) }
}

fn Hall.broadcast(edit self, from: PanelId, message: Message) {
  for to in 0..@elections.size { @in_flight.push(Letter { from, to, message }) }
}

fn Hall.propose(edit self, id: PanelId, take removed: List<PanelId>) {
  change = Change { removed }
  if @elections[id].propose(change) is some(message) { @broadcast(id, message) }
  @proposals.push(change)
}

fn Hall.tick(edit self, id: PanelId) {
  for message in @elections[id].tick() { @broadcast(id, message) }
}

fn Hall.deliver(edit self, take letter: Letter) {
  answer = @elections[letter.to].receive(letter.from, letter.message) else return
  if is_reply(answer) {
    @in_flight.push(Letter { from: letter.to, to: letter.from, message: answer })
  } else {
    @broadcast(letter.to, answer)
  }
}

fn Hall.restart(edit self, id: PanelId) { @elections[id] = @elections[id].restarted() }

// A member that has neither proposed nor voted sends nothing that could be answered. On a panel,
// its probes get it told of a decision that it has missed.
fn Hall.tell_the_silent(edit self) {
  from = @elections.find_where(each => each.decision is not none) else return
  message: Message = :decided(@elections[from].outcome())
  for to in 0..@elections.size {
    if @elections[to].proposal is none and @elections[to].voter.last_vote is none {
      @deliver(Letter { from, to, message })
    }
  }
}

// Each tick, delivers all the letters that `passes` lets through.
fn Hall.run(edit self, ticks: Size, passes: fn(Letter) -> Bool) {
  for _ in 0..ticks {
    for id in 0..@elections.size { @tick(id) }
    while @in_flight.pop() is some(letter) {
      if passes(letter) { @deliver(letter) }
    }
  }
}

fn Hall.decisions(self) -> List<Vote> { @elections.filter_map(each => each.decision?.vote) }

test "three quarters decide in the fast ballot" {
  var hall = Hall(8)
  for id in 0..5 { hall.propose(id, [7]) }
  hall.run(1, _ => true)
  expect hall.decisions() == []

  hall.propose(5, [7])
  hall.run(1, _ => true)
  expect hall.decisions()
    == List.filled(8, Vote { ballot: fast_ballot, change: Change { removed: [7] } })
}

test "a bare majority decides in a recovery ballot" {
  var hall = Hall(7)
  for id in 3..7 { hall.propose(id, [0, 1, 2]) }
  hall.run(5, letter => letter.from >= 3 and letter.to >= 3)
  expect hall.decisions()
    == List.filled(4, Vote { ballot: 3, change: Change { removed: [0, 1, 2] } })
}

test "two halves decide nothing until they meet" {
  var hall = Hall(6)
  for id in 0..6 {
    hall.propose(id, if id < 3 { [5] } else { [0] })
  }

  hall.run(100, letter => (letter.from < 3) == (letter.to < 3))
  expect hall.decisions() == []

  hall.run(30, _ => true)
  expect hall.decisions().size == 6 and Set.of(hall.decisions().map(vote => vote.change)).size == 1
}

test "a leader that can't hear doesn't hold the others up for good" {
  var hall = Hall(5)
  for id in 0..3 { hall.propose(id, [4]) }
  hall.run(30, letter => letter.to != 0 or letter.from == 0)
  expect hall.decisions().map(vote => vote.change.removed) == [[4], [4], [4], [4]]
}

test "a change that has won still wins, though all who voted for it restart without knowing" {
  var hall = Hall(4)
  for id in 0..3 { hall.propose(id, [3]) }
  hall.run(1, letter => letter.to == 0)
  expect hall.decisions().map(vote => vote.change.removed) == [[3]]

  for id in 1..4 {
    hall.restart(id)
    hall.propose(id, [0])
  }

  hall.run(30, letter => letter.from != 0)
  expect hall.decisions().map(vote => vote.change.removed) == [[3], [3], [3], [3]]
}

test "a vote goes on after everyone has restarted, at whatever stage" {
  (ticks, motions_pass) = (each(0..8), each(false, true))
  var hall = Hall(5)
  hall.propose(0, [4])
  hall.run(
    ticks,
    letter => letter.message is :prepare(_) | :promise(_)
      or (motions_pass and letter.message is :motion(_)),
  )
  for id in 0..5 { hall.restart(id) }
  hall.run(10, _ => true)
  expect hall.decisions().map(vote => vote.change) == List.filled(5, Change { removed: [4] })
}

// Expects that all decide the same change, and one that was proposed, whatever the network does.
fn expect_agreement(seed: Int, has_restarts: Bool) {
  var rng = random.new(seed)
  size = rng.between(2, 6)
  var hall = Hall(size)
  hall.propose(0, [0])
  for _ in 0..400 {
    id = rng.below(size)
    match rng.below(20) {
      0 => hall.propose(id, [rng.below(3)])
      1..=2 => for _ in 0..rng.below(8) {
        _ = hall.elections[id].tick()  // Its clock runs fast, and what it sent is lost.
      }
      3 => hall.tick(id)
      4..=5 if has_restarts => hall.restart(id)
      else => if not hall.in_flight.is_empty() {
        letter = hall.in_flight.swap_remove(rng.below(hall.in_flight.size))
        if rng.chance(0.1) { hall.in_flight.push(letter) }
        if rng.chance(0.8) { hall.deliver(letter) }
      }
    }
  }

  hall.run(200, _ => true)
  hall.tell_the_silent()
  changes = hall.decisions().map(vote => vote.change)
  expect changes.size == size
    and changes.all(change => change == changes[0])
    and hall.proposals.has(changes[0])
}

test "whatever the network does, all decide the same change, and one that was proposed" (
  seed: u32,
) {
  expect_agreement(seed, has_restarts: false)
}

test "members that keep restarting all decide the same change, and one that was proposed" (
  seed: u32,
) {
  expect_agreement(seed, has_restarts: true)
}

test "a member that missed the whole vote decides the same change as the rest" {
  expect_agreement(131077, has_restarts: true)
}
