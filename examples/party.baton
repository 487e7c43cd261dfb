# Plans a party, and calls it off if there's no hall.
ask day: text "Which day is the party?"
ask free: yesno "Is the hall free on {day}?"
if not free { stop "No hall on {day}" }
parallel {
  branch hall { do "Book the hall for {day}" }
  branch food { do "Buy the snacks" by "the treasurer" }
}
