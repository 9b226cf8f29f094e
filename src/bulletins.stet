// What a forecaster publishes.
import ./names { County, Warning }
import ./rejection { Rejection }

pub type Bulletin {
  pub readonly warning: Warning,
  pub readonly issued: Moment,
  pub readonly until: Moment,
  pub readonly counties: List<County>,
}

pub fn Bulletin.new(
  warning: Warning,
  issued: Moment,
  until: Moment,
  counties: List<County>,
) -> Bulletin {
  if until <= issued { fail Rejection.ending }
  Bulletin { warning, issued, until, counties }
}
