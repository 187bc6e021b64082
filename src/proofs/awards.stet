// Why money that balances under each donor's name also balances in all.
part of awards

// Each share is credited to exactly one of the donors.
proof fn credits_add_up(shares: [Share], donors: [Text]) {
  require every j in 0..donors.size {
    every i in 0..j { donors[i] != donors[j] }
  }

  require every share in shares { donors.has(share.donor) }
  claim donors.sum(name => outcome.credited(shares, name)) == shares.sum(share => share.cents)

  if shares.last() is some(last) {
    earlier = shares[..shares.size - 1]
    credits_add_up(earlier, donors)
  }
}

proof fn balances_in_all(sound: Outcome) {
  require sound.is_sound()
  require every j in 0..sound.donors.size {
    every i in 0..j { sound.names()[i] != sound.names()[j] }
  }

  claim sound.grants.sum(grant => grant.cents) + sound.donors.sum(account => account.unspent_cents)
    == sound.donors.sum(account => account.supplied_cents)

  prove every grant in sound.grants {
    grant.cents == sound.donors.sum(account => outcome.credited(grant.shares, account.donor))
  } by {
    credits_add_up(grant.shares, sound.names())
  }

  sum_by_rows_or_columns(
    sound.grants,
    sound.donors,
    (grant, account) => outcome.credited(grant.shares, account.donor),
    grant => grant.cents,
    account => account.supplied_cents - account.unspent_cents,
  )
}
