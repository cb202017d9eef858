// Keeps what's typed apart from the plan, for fields whose entries can't all go straight into it.
// `in_plan` is what the plan has for them. `on.enter` changes that, and `on.show` the fields.
pub helper held_entry<T: Copy + Equal + Owned>(in_plan: T, on.enter: T, on.show: T) {
  // What the plan had when this edit began, and goes back to if the entry is refused.
  pub var before = in_plan
  var entered = in_plan

  pub fn enter(value: T) {
    @entered = value
    on.enter(value)
  }

  // For the Enter key, after which a refusal goes back no further.
  pub fn confirm() { @before = in_plan }

  pub fn end_edit() {
    (@before, @entered) = (in_plan, in_plan)
    on.show(in_plan)
  }

  // Another tab, a link or Undo can change the plan too.
  task follow_plan {
    restart on in_plan

    if in_plan != @entered { end_edit() }
  }
}
