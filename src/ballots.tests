expect is_quorum(fast_ballot, 225, 300) and not is_quorum(fast_ballot, 224, 300)
expect is_quorum(1, 151, 300) and not is_quorum(1, 150, 300)
expect leader_of(1, [7, 8, 9]) == 8 and leader_of(3, [7, 8, 9]) == 7
