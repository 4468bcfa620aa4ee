// The lists that supervisors keep: of themselves, of kettles and of approved lots.
part of kitchen

fn Kitchen.found(edit self, user: User) {
  if not @supervisors.is_empty() { fail Refusal.already_founded }
  @supervisors.add(user)
}

fn Kitchen.appoint(edit self, user: User) {
  if @supervisors.has(user) { fail Refusal.already_supervisor(user) }
  @supervisors.add(user)
}

fn Kitchen.dismiss(edit self, user: User) {
  @check_supervisor(user)
  if @supervisors.size == 1 { fail Refusal.last_supervisor }
  _ = @supervisors.swap_remove(user)
}

fn Kitchen.check_supervisor(self, user: User) {
  if not @supervisors.has(user) { fail Refusal.not_supervisor(user) }
}

// Kettles are declared, because a mistyped name would otherwise pass for a new, clean kettle.
fn Kitchen.add_kettle(edit self, kettle: Str) {
  if @kettles.has(kettle) { fail Refusal.name_taken(:kettle, kettle) }
  @kettles[kettle] = none
}

fn Kitchen.withdraw(edit self, lot: Str) {
  if @approved.swap_remove(lot) is none { fail Refusal.not_approved(lot) }
  @withdrawn.add(lot)
}
