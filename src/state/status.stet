// Whether a machine is ready for its job, and if not, what it needs.
part of state

pub type Status = needs_report | needs_plan | needs_moves | ready
pub Status is Json

pub fn State.status(self) -> Status {
  claim (result == :ready)
    == (@confirmed.is_empty()
      and @loading is some(loading)
      and not loading.is_outdated
      and @plan is some(plan)
      and same_places(loading.layout.value, plan.layout.value))

  // No number of confirmations makes a machine ready. Its own report has to match the plan.
  claim every reported: Layout {
    if result == :ready and @stems_from(reported) {
      @plan is some(plan) and same_places(reported, plan.layout.value)
    }
  }

  claim (result == :needs_plan)
    == (@loading is some(loading) and not loading.is_outdated and @plan is none)
  claim (result == :needs_moves)
    == (@loading is some(loading)
      and not loading.is_outdated
      and @plan is some(plan)
      and not same_places(loading.layout.value, plan.layout.value))

  loading = @loading else return :needs_report
  if loading.is_outdated { return :needs_report }
  plan = @plan else return :needs_plan
  proof if same_places(loading.layout.value, plan.layout.value) {
    same_reels_are_equal(loading.layout.value, plan.layout.value)
  }

  if loading.layout.value != plan.layout.value { return :needs_moves }
  if @confirmed.is_empty() { :ready } else { :needs_report }
}

spec fn same_places(a: Layout, b: Layout) -> Bool {
  every place: Place { a.part_in(place) == b.part_in(place) }
}

pub fn State.is_outdated(self) -> Bool { @loading is some(loading) and loading.is_outdated }

// Older builds set and clear only `is_outdated`, so that decides once there's been a good report.
pub fn State.report_error(self) -> Text? {
  claim if @loading is not none { (result is not none) == @is_outdated() }
  claim if result is not none { @status() == :needs_report }

  loading = @loading else return @refused?.message
  if loading.is_outdated { @refused?.message else "The report was refused." } else { none }
}

// The layout is kept, since the next report may need it to tell what's in the spare slot.
pub fn State.refuse_report(edit self, message: Text) {
  claim @status() == :needs_report and @is_outdated() == (@loading is not none)
  claim @report_error() == message

  @refused = RefusedReport { message }
  if edit @loading is some(loading) { loading.is_outdated = true }
}
