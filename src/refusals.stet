// Says why an order, a repayment or a canvass is refused on a lot.
import ./grid { Spot }
import ./money { Dollars, dollars }
import ./works { Job, Obstacle }

pub type Refusal = blocked(Obstacle) | no_loss | soil_unknown | too_dear(price: Dollars) | term_over

table already_done(job: Job) -> Str {
  :hole  => "There's already a test hole here."
  :seal  => "It's already sealed."
  :pump  => "It already has a pump."
  :drain => "There's already a drain here."
  :widen => "This drain is already wide."
  :open  => "It's already open."
}

table obstacle_text(obstacle: Obstacle) -> Str {
  :already_done(job) => already_done(job)
  :no_cellar         => "There's no cellar here."
  :no_outlet         => "A drain needs another drain, a channel or the river beside it."
  :no_drain          => "There's no drain here to widen."
  :in_channel        => "A channel needs no drain."
}

pub fn refusal_line(spot: Spot, refusal: Refusal, money: Dollars) -> Text {
  reason: Text = match refusal {
    :blocked(obstacle) => obstacle_text(obstacle)
    :no_loss => "Nobody here is out of pocket."
    :soil_unknown => "The poll depends on the soil here. Dig a test hole first."
    :too_dear(price) => "That costs {dollars(price)}, and you have {dollars(money)}."
    :term_over => "Your term is over."
  }

  "{spot}: {reason}"
}
