// The terms that the claims in main.stet are stated in. None of this is run.
part of main

// What the astronomer asked for. The code builds these itself, so that the claims can check it.
spec fn Options.search(self) -> Search {
  Search { range: Range { first: @from, last: @to, step: @step }, rounds: @refine, up_to: @up_to }
}

spec fn Options.site(self) -> Site { Site { latitude: @latitude, longitude: @longitude } }

spec fn no_run_passes(night: Night, site: Site) -> Bool {
  every run in ended_runs() { trials.merit(run, night, site) is none }
}

spec fn is_worth_anything(output: [u8], night: Night, site: Site) -> Bool {
  trials.plan_merit(output, night, site) is some(score) and score > 0
}

spec fn no_run_is_worth_anything(night: Night, site: Site) -> Bool {
  every run in ended_runs() {
    if trials.merit(run, night, site) is some(score) { score <= 0 }
  }
}

spec fn is_as_read(night: Night) -> Bool {
  last read_night returned listed and identical(night, listed)
}

spec fn passes_tonight(printed: [u8], site: Site) -> Bool {
  any read_night(_) returned night { trials.plan_merit(printed, night, site) is not none }
}

// Whether a whole search has been made, and this is the best plan of all its runs.
spec fn is_best_of_the_runs(printed: [u8], site: Site) -> Bool {
  any read_night(_) returned night {
    any Search.run(_, _, _, _, _) returned found {
      found.comparison.winner is some(best)
        and printed == best.passed.output
        and trials.is_best(best, ended_runs(), night, site)
    }
  }
}

spec fn has_searched_in_vain(site: Site) -> Bool {
  any read_night(_) returned night { Search.run returned _ and no_run_passes(night, site) }
}

// Whether this is the standby, after a whole search. Either no run passes, or the standby is worth
// something and no run is.
spec fn is_last_resort(printed: [u8], site: Site) -> Bool {
  any read_night(_) returned night {
    Search.run returned _
      and no_run_is_worth_anything(night, site)
      and (no_run_passes(night, site) or is_worth_anything(printed, night, site))
      and any Standby.read(_, _, _, _) returned :usable(plan) { printed == plan.output }
  }
}

// Whether this plan is worth something, or else the standby was read and isn't either.
spec fn wastes_no_standby(printed: [u8], site: Site) -> Bool {
  any read_night(_) returned night {
    is_worth_anything(printed, night, site)
      or (Standby.read called
        and every Standby.read(_, _, _, _) returned standby {
          if standby is :usable(plan) { not is_worth_anything(plan.output, night, site) }
        })
  }
}
