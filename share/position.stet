// The positions that athletes play, and how many of each a lineup has.
pub table Position | label: Str | starters: Size | usual_points: Int {
  quarterback      | "QB"       | 1              | 17
  running_back     | "RB"       | 2              | 12
  receiver         | "WR"       | 2              | 12
  tight_end        | "TE"       | 1              | 8
}
