stet 55 sha384:26ddffcae810c9e652173bd82c143449b901fbec22662ef3d37be99e9c436ea6b13803723d2f2c6d0cbd96cded67af8a

// All that this program may access. If its code needs more, stet check says what to add.
limits src/main.stet
  may listen on ($HOST or 127.0.0.1):($PORT or 8080)
  may read $BACKUP_SENT
  // `including` lets an operator link a subfolder to another disk, which they name in MORE_DATA.
  may edit ($DATA or data) including $MORE_DATA
  // A key or marks that were shown while an exam was open would give its rankings away.
  only src/closing may use src/vault.Vault.key, src/vault.Vault.mark_applicants
  // These are for the store's rules. They look at rankings, and could confirm a guess at one.
  only src/state may use src/vault.Vault.all_changes, src/vault.Vault.new_sheets_fit
  // A function that's added to the vault is shut to other modules until it's listed here. List one
  // only if a line above limits it, or if `vault.answers_ignore_rankings` covers what it returns.
  only src/vault may use src/vault.stet except src/vault.Vault.new, src/vault.Vault.seal, src/vault.Vault.discard, src/vault.Vault.has_sheet, src/vault.Vault.count, src/vault.Vault.key, src/vault.Vault.mark_applicants, src/vault.Vault.all_changes, src/vault.Vault.new_sheets_fit
  // The library's own caller ignores unknown query parameters, so the office's routes can't take it.
  nobody may use http.Staff.admit
  // It would leave a change out of the proofs in State.rules.
  nobody may use saved_state.Tx.skip_proof
