// The plan to fall back on, if no run makes one that passes.
import io
import json
import ./earth { Site }
import ./night { Night }
import ./recheck { Rejection }
import ./trials { Passed }

pub type Standby = usable(Passed) | unusable(Flaw)

pub type Flaw =
  | unreadable(reason: Text)
  | too_large
  | not_a_plan(reason: Text)
  | rejected(Rejection)

// It's judged as a run's plan is, since it may have been made for another night, list or site.
pub fn Standby.read(path: Path, max_bytes: Int, night: Night, site: Site) -> Standby {
  source = io.read(path, max_bytes) catch e {
    return :unusable(if e.reason is :too_large { :too_large } else { :unreadable(e.unquoted()) })
  }

  passed = trials.check_plan(source, night, site) catch e {
    return :unusable(match e {
      json.Error(error) => :not_a_plan("{error}")
      Rejection(rejection) => :rejected(rejection)
    })
  }

  :usable(passed)
}
