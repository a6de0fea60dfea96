import ./show { Show }

fn verdict(scores: [Int; 3]) -> Text {
  final_result(Board { ..Show.new(1).board, scores }).lines()[1]
}

expect verdict([3, 2, 1]) == "You win the show!"
expect verdict([-10, -5, -15]) == "Juno wins the show!"
expect verdict([9, 2, 9]) == "You and Otto share the trophy!"
expect verdict([0, 0, 0]) == "You, Juno and Otto share the trophy!"

expect no_page_left(:you) == "You have no page left to take."
expect no_page_left(:otto) == "Otto has no page left to take."
