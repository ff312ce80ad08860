// Who may have which name.
part of rules

pub fn check_names(before: State, after: State, edit tx: Tx) {
  only_own_name =
    after.names.all_changes(before.names, (member_id, _, _) => member_id == tx.user_id)
  tx.guard_rule(
    "only a host can set someone else's name",
    only_own_name or tx.role >= Role.host.rank(),
  )

  are_free = after.names.all_new_values(
    before.names,
    name => name_looks.key(name),
    key => after.names.count_by(it => it.name_key, key) == 1,
  )
  tx.guard_rule("nobody gets a name that someone else has", are_free)

  read_in_order = after.names.all_new_values(
    before.names,
    name => copy name,
    name => not name_looks.reorders_text(name),
  )
  tx.guard_rule("nobody gets a name that hidden characters reorder", read_in_order)
}
