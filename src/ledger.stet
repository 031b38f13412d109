// Keeps the account of what the term's storms have cost one lot.
import ./works { Dollars }

pub type Ledger {
  pub readonly damage: Dollars = 0,
  pub readonly yardstick: Dollars = 0,  // the damage in the same storms with no work done
}

pub fn Ledger.new() -> Ledger { Ledger {} }

pub fn Ledger.add_storm(edit self, damage: Dollars, idle_damage: Dollars) {
  @damage += damage
  @yardstick += idle_damage
}
