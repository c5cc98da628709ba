// Everything that the report says, worked out from the records.
import ./fitting { Fits, NoFit }
import ./misfit { Verdict }
import ./observed { Point }
import ./records { Fleet, Record }

// The verdict is on the chosen fit.
pub data Findings { fits: Fits, curve: List<Point>, verdict: Verdict }

pub type Outcome = fitted(Findings) | unfitted(NoFit)
pub data Analysis { fleet: Fleet, outcome: Outcome }

pub fn analyze(records: [Record]) -> Analysis {
  // Each record is counted once, and a running part isn't a failure.
  claim result.fleet.size() == records.size
  claim result.fleet.failure_count() == records.count(record => record is not :running(_))

  // Without failures there's no fit, and that reason is never given otherwise.
  claim (result.outcome is :unfitted(:no_failures)) == records.all(record => record is :running(_))

  fleet = Fleet.of(records)
  fits = fitting.fit(fleet) catch reason { return Analysis { fleet, outcome: :unfitted(reason) } }
  life = fits.chosen().1.life
  findings = Findings { fits, curve: observed.curve(fleet), verdict: misfit.judge(fleet, life) }
  Analysis { fleet, outcome: :fitted(findings) }
}
