// The rules on the record and its reasons. Whether new entries are true is left to replay.stet.
part of state

fn check_record(before: State, after: State, edit tx: Tx) {
  kept_record = tx.keeps_rule(
    "the record is never changed",
    after.entries.all_old_rows(before.entries, _ => false)
      and after.reasons.all_old_rows(before.reasons, _ => false),
  )
  proved require kept_record

  kept_owners = tx.keeps_rule(
    "a reason belongs to the officer that it's about",
    gives_reasons_to_owners(before, after),
  )
  proved require kept_owners

  tx.guard_rule("everything is recorded", records_everything(before, after))
}

fn gives_reasons_to_owners(before: State, after: State) -> Bool {
  after.reasons.all_changes(before.reasons, (number, _, new_reason) => {
    reason = new_reason else return false
    after.entries.get(number)?.event.reason_owner() == reason.owner
  })
}

fn records_everything(before: State, after: State) -> Bool {
  has_roster = after.officers.all_changes(before.officers, (id, old_officer, new_officer) => {
    old_officer?.presence == new_officer?.presence
      or after.entries.count_by(it => it.roster, id) > before.entries.count_by(it => it.roster, id)
  })

  has_files = after.files.all_changes(before.files, (key, _, _) => {
    after.entries.count_by(it => it.file, key) > before.entries.count_by(it => it.file, key)
  })

  has_reasons = after.entries.all_changes(before.entries, (number, _, entry) => {
    entry?.event.reason_owner() is none or after.reasons.has(number)
  })

  has_roster and has_files and has_reasons
}
