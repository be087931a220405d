stet 55 sha384:26ddffcae810c9e652173bd82c143449b901fbec22662ef3d37be99e9c436ea6b13803723d2f2c6d0cbd96cded67af8a

// All that this program may access. If its code needs more, stet check says what to add.
limits src/main.stet
  may listen on $--listen
  may read $BACKUP_SENT, $TLS_CERT, $TLS_KEY
  may edit $--data, data

  // These look at other delegations' limits without charging anyone a revision.
  only src/state may use src/limits/vault.Vault.suits, src/limits/vault.Vault.suits_all

  // These would tell a delegation of rooms that it isn't in.
  only src/chair may use src/venue.Venue.room_count, src/venue.Venue.treaties

  nobody may use saved_state.Tx.skip_proof
