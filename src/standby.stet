// The plan to fall back on, if no run makes one that's worth anything.
import io
import ./earth { Site }
import ./night { Night }
import ./trials { Flaw, Passed, plan_merit }

pub type Standby = usable(Passed) | unreadable(reason: Text) | too_large | flawed(Flaw)

// It's judged as a run's plan is, since it may have been made for another night, list or site.
pub fn Standby.read(path: Path, max_bytes: Int, night: Night, site: Site) -> Standby {
  // It's usable just if this file can be read within the limit, and holds a plan that passes.
  claim io.read.calls.size == 1
  claim before io.read(from, limit) { identical(from, path) and limit == max_bytes }
  claim (result is :usable(_))
    == any io.read(_, _) returned source { plan_merit(source, night, site) is not none }
  claim if result is :usable(passed) {
    any io.read(_, _) returned source {
      passed.output == source and plan_merit(source, night, site) == passed.score
    }
  }

  source = io.read(path, max_bytes) catch e {
    return if e.reason is :too_large { :too_large } else { :unreadable(e.unquoted()) }
  }

  :usable(trials.check_plan(source, night, site) catch flaw { return :flawed(flaw) })
}
