// Keeps the account of what the term's storms have cost one lot, and what it's been repaid.
import ./money { Dollars }

pub type Ledger {
  pub readonly damage: Dollars = 0,
  pub readonly no_work_damage: Dollars = 0,  // the damage in the same storms with no work done
  pub readonly repaid: Dollars = 0,
}
  // Nobody is ever repaid more than the damage that they suffered.
  claim @repaid <= @damage

pub fn Ledger.new() -> Ledger { Ledger {} }

pub fn Ledger.loss(self) -> Dollars { @damage - @repaid }

pub fn Ledger.add_storm(edit self, damage: Dollars, no_work_damage: Dollars) {
  @damage += damage
  @no_work_damage += no_work_damage
}

pub fn Ledger.settle(edit self) { @repaid = @damage }
