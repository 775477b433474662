stet 56 sha384:658c0ceddce032c2ec93ad0d6c2df790ca35b82e3f3ce2910de0543e517042ed50e513aa28f6096ac7d51be6bb79e9c1

// All that this program may access. If its code needs more, stet check says what to add.
limits src/main.stet
  may listen on ($HOST or 127.0.0.1):($PORT or 8080)
  may connect to $SMTP
  may read $BACKUP_SENT
  // `including` lets an operator link a subfolder to another disk, which they name in MORE_DATA.
  may edit ($DATA or data) including $MORE_DATA

  // These tell where any store has been. access.stet asks them only about the user's own.
  only src/access may use src/state.State.seat, src/state.State.was_refused, src/state.State.is_blocked
  only src/threads may use src/state.State.admit

  // These act for any owner, which only the mail to that owner has to.
  only src/summary_mail may use src/access.recipient, src/state.State.cover, src/state.State.owe_summary
  only src/summary_mail may use src/state.State.summary_owed, src/state.State.settle_summary, src/state.State.stop_code

  // Either of these would be a way round the proofs.
  nobody may use saved_state.Tx.skip_proof, private_rows.Private.read_for_index

  // Accounts come only by invitation, and only its holder chooses an account's password or address.
  nobody may use members.sign_up, members.sign_up_and_log_in, members.sign_up_by_name
  nobody may use members.set_password, members.set_name, members.remove_account

// The sites that the page may load from or send to. It checks each address against this as it runs (stet doc NEEDS, Pages).
limits site
  may connect to self

ui site/
shared share/  // Both the server and the page may import these files, so anyone can read them.
