// What `State.rules` asks of each change. Each function compares the State before and after it.
part of state

fn has_same_directory(before: State, after: State) -> Bool {
  after.shops.all_changes(before.shops, (_, _, _) => false)
    and after.owners.all_changes(before.owners, (_, _, _) => false)
    and after.rivalries.all_changes(before.rivalries, (_, _, _) => false)
}

fn nobody_moves(before: State, after: State) -> Bool {
  after.owners.all_changes(before.owners, (_, old_shop, new_shop) => {
    old_shop is none or new_shop is none
  })
}

fn only_own_name_changes(before: State, after: State, user_id: Str) -> Bool {
  after.names.all_changes(before.names, (id, _, _) => id == user_id)
}

// A rivalry whose key was the wrong way round would never be found.
fn are_pairs(before: State, after: State) -> Bool {
  after.rivalries.all_changes(before.rivalries, (key, _, _) => {
    key.0 < key.1 and after.shops.has(key.0) and after.shops.has(key.1)
  })
}
