// Whether a machine is ready for its job, and if not, what it needs.
part of state

pub type Status = needs_report | needs_plan | needs_moves | ready
pub Status is Json

pub fn State.status(self) -> Status {
  claim (result == :ready)
    == (@confirmed.is_empty()
      and @loading is some(loading)
      and @report_error() is none
      and @plan is some(plan)
      and same_places(loading.layout.value, plan.layout.value))

  claim if @report_error() is not none { result == :needs_report }

  // No number of confirmations makes a machine ready. Its own report has to match the plan.
  claim every reported: Layout {
    if result == :ready and @stems_from(reported) {
      @plan is some(plan) and same_places(reported, plan.layout.value)
    }
  }

  claim (result == :needs_plan)
    == (@loading is not none and @report_error() is none and @plan is none)
  claim (result == :needs_moves)
    == (@loading is some(loading)
      and @report_error() is none
      and @plan is some(plan)
      and not same_places(loading.layout.value, plan.layout.value))

  loading = @loading else return :needs_report
  if @report_error() is not none { return :needs_report }
  plan = @plan else return :needs_plan
  proof if same_places(loading.layout.value, plan.layout.value) {
    same_reels_are_equal(loading.layout.value, plan.layout.value)
  }

  if loading.layout.value != plan.layout.value { return :needs_moves }
  if @confirmed.is_empty() { :ready } else { :needs_report }
}

spec fn same_places(a: Layout, b: Layout) -> Bool {
  every place: Place { a.part_in(place) == b.part_in(place) }
}

// This is set while the latest report stands refused, and nothing else reads the two fields that
// say so. They only disagree in rows that were saved before the message was, which may have
// `is_outdated` with no message, or a message that a later good report didn't remove.
pub fn State.report_error(self) -> Text? {
  claim if @loading is some(loading) { (result is not none) == loading.is_outdated }

  loading = @loading else return @refused?.message
  if loading.is_outdated { @refused?.message else "The report was refused." } else { none }
}

// The layout is kept, since the next report may need it to tell what's in the spare slot.
pub fn State.refuse_report(edit self, message: Text) {
  claim @status() == :needs_report and @report_error() == message

  @refused = RefusedReport { message }
  if edit @loading is some(loading) { loading.is_outdated = true }
}
