import ./draft

test "a computer team only makes valid bids that improve a position" (seed: u8) {
  var rng = random.new(seed), ledger = Ledger(each(1, 1_000), 6, ["tin", "rust"])
  pool = athletes.invent(2, edit rng)
  draft.deal(edit ledger, pool)
  for bid in bids("tin", ledger, pool, edit rng) {
    (signed, dropped) = (copy pool[bid.athlete], copy pool[bid.drop else panic("no drop")])
    expect ledger.obstacle(bid) is none
    expect signed.position == dropped.position and signed.projection > dropped.projection
  }
}
