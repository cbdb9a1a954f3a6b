// The rules of bidding, in a manager's words.

pub view HowItWorks() {
  <ol class="how-it-works">
    <Step title="Bid in secret">
      "Claim any free agent, and name whom to drop if you win. Nobody else can see your claims, not even the commissioner."
    </Step>
    <Step title="The highest valid bid goes first">
      "When the week closes, the highest bid in the league is awarded. The rest are checked again against allowances and rosters, and so on down. You only pay for what you win, so fallbacks are free."
    </Step>
    <Step title="Priority breaks a tie">
      "Of equal bids for one athlete, the manager with better priority wins, and then moves to the back."
    </Step>
    <Step title="Learn why">
      "The league sees every move. You alone see why your other claims failed."
    </Step>
    <Step title="Then the games are played">
      "Your best QB, two RBs, two WRs and TE score for you each week. The most points wins the season."
    </Step>
  </ol>
}

view Step(title: Str, children: view()) {
  <li><strong>{title}</strong><p class="muted">children()</p></li>
}
