// Lighting the lamps of a long hall's depots, and going back to the latest.
part of game

fn Game.light_lamp(edit self) {
  bank = @cart.crates()
  if bank > @checkpoint and @body.is_holding() and @is_past(@hall.chasms[bank - 1]) {
    @checkpoint = bank
    @had_cell_at_checkpoint = @has_cell
  }
}

// The attempt as it's taken up from the latest checkpoint, or a fresh one if there's none.
pub fn Game.gone_back(self) -> Game {
  claim identical(result.hall, @hall) and result.outcome == :playing
  claim result.checkpoint == @checkpoint and result.cart.chasm == @checkpoint
  claim result.cart.stage is :waiting
  claim identical(result.body.chain, @hall.arriving_chain(bank: @checkpoint))
  claim result.has_cell == (@checkpoint > 0 and @had_cell_at_checkpoint)
  claim result.had_cell_at_checkpoint == result.has_cell

  // It never skips a chasm, forgives a joint, or hands over a crate or a cell that wasn't fetched.
  claim result.cart.crossings() <= @cart.crossings() and result.cart.crates() <= @cart.crates()
  claim result.collapses == if @checkpoint > 0 { @collapses } else { 0 }
  claim if result.has_cell { @has_cell }

  if @checkpoint == 0 { return Game(@hall) }
  Game {
    hall: @hall,
    body: Body(@hall.arriving_chain(bank: @checkpoint)),
    cart: Cart(@hall, chasm: @checkpoint),
    has_cell: @had_cell_at_checkpoint,
    collapses: @collapses,
    checkpoint: @checkpoint,
    had_cell_at_checkpoint: @had_cell_at_checkpoint,
    peak_strain: @peak_strain,
  }
}
