// What a forecaster publishes.
import ./names { County, Warning }
import ./rejection { Rejection }
import ./rulings { Ruling }

// A start and an extension are both `:in_force`, since either may be the first to arrive.
pub type Action = in_force(until: Moment) | cancel

pub type Bulletin {
  pub readonly warning: Warning,
  pub readonly issued: Moment,
  pub readonly action: Action,
  pub readonly counties: List<County>,
}

pub fn Bulletin.new(
  warning: Warning,
  issued: Moment,
  action: Action,
  counties: List<County>,
) -> Bulletin {
  if action is :in_force(until) and until <= issued { fail Rejection.ending }
  Bulletin { warning, issued, action, counties }
}

// What this bulletin rules in each of its counties.
pub fn Bulletin.rulings(self) -> List<(Warning, Ruling)> {
  issued = @issued
  match @action {
    :in_force(until) => [(@warning, Ruling { issued, verdict: :until(until) })]
    :cancel => [(@warning, Ruling { issued, verdict: :canceled })]
  }
}

// The same for proofs, of any one warning in any one county.
pub spec fn Bulletin.says(self, county: County, warning: Warning) -> Ruling? {
  if not @counties.has(county) or warning != @warning { return none }
  match @action {
    :in_force(until) => Ruling { issued: @issued, verdict: :until(until) }
    :cancel => Ruling { issued: @issued, verdict: :canceled }
  }
}
