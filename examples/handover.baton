# A student club's yearly handover.

function hand_over(role) {
  ask officer: text "Who is the new {role}?"
  do "Walk {officer} through the {role}'s binder" by "the outgoing {role}"
  return officer
}

ask roles: list "Which roles change hands?"

parallel for role in roles {
  officer = hand_over(role)
} collect officer as officers

parallel {
  branch bank {
    ask signer: one of officers "Who will sign for the account?"
    do "Take {signer} to the bank"
    repeat {
      do "Wait a week, and call the bank" by signer
      ask confirmed: yesno "Has the bank confirmed the change?"
    } until confirmed
  }

  branch keys {
    say "The porter issued 3 keys."
    ask returned: number "How many keys came back?"
    if returned < 3 {
      do "Pay the porter {(3 - returned) * 15} for lost keys"
    }
  }
}

do "Send the students' union the new officers: {officers}"
say "The handover is complete, and {signer} holds the account."
