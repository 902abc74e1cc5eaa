stet 55 sha384:26ddffcae810c9e652173bd82c143449b901fbec22662ef3d37be99e9c436ea6b13803723d2f2c6d0cbd96cded67af8a

// All that this program may access. If its code needs more, stet check says what to add.
limits src/main.stet
  may listen on ($HOST or 127.0.0.1):($PORT or 8080)
  may connect to $DATABASE_URL

  // One file says which rows a statement can reach. Plain SQL can reach any (stet doc POSTGRES).
  only src/access may use server/tables
  only src/changes, src/clues, src/dates may use src/access.applications_to_change
  only src/applicants may use src/access.replace_applicant_token
  only src/decisions may use src/access.approvals_to_add, src/access.reopen_checks_except
  only src/decisions may use src/access.rulings_to_change
  only src/changes may use src/access.end_rulings, src/decisions.reopen_dropped
  only src/clues may use src/access.former_clues, src/access.former_clues_to_add
  only src/changes may use src/clues.keep_through_merge, src/clues.keep_while_rejected
  only src/matches may use src/access.reader_for_holds
  nobody may use db.unchecked
