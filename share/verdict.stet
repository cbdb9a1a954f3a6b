// How a claim ended.
pub table Verdict | label: Str {
  won             | "Won"
  outbid          | "Outbid"
  lost_tie        | "Lost a tie"
  not_valid       | "Not valid"
  over_allowance  | "Not enough left"
  drop_gone       | "Drop already gone"
  roster_full     | "Roster full"
}
