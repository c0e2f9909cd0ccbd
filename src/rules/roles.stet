// Who may change each table.
part of state

inline fn guard_roles(before: State, after: State, edit tx: Tx) {
  is_manager = tx.role >= Role.manager.rank

  policy_by_manager = after.policies.all_changes(before.policies, (_, _, _) => is_manager)
  tx.guard_rule("only a manager sets the policy", policy_by_manager)

  shifts_by_manager = after.shifts.all_changes(before.shifts, (_, _, _) => is_manager)
  tx.guard_rule("only a manager records shifts", shifts_by_manager)

  closed_by_manager = after.seasons.all_changes(before.seasons, (_, _, _) => is_manager)
  tx.guard_rule("only a manager closes a season", closed_by_manager)

  is_register = tx.role >= Role.register.rank
  sold_by_register = after.purchases.all_changes(before.purchases, (_, _, _) => is_register)
  tx.guard_rule("a worker can't change a receipt", sold_by_register)
}
