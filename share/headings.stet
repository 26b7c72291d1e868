// What a complaint can be about. There's no "other", since three of those needn't be the same
// problem.
pub table Heading  | label: Str            | hint: Str {
  unpaid_balance   | "Unpaid balance"      | "The rest of the freight didn't come after delivery."
  unpaid_waiting   | "Unpaid waiting time" | "The truck was kept waiting, with no halting charge."
  unfair_deduction | "Unfair deduction"    | "Money was cut for a shortage, damage or delay."
  extra_commission | "Extra commission"    | "More commission or mamul was taken than agreed."
  bounced_cheque   | "Bounced cheque"      | "A cheque came back unpaid."
  cancelled_load   | "Cancelled load"      | "The truck reached the loading point and was sent back."
}
