// Undo, for the changes that a button makes to the plan. It ends at an edit, which it would erase.
import widgets/toasts
import ../plan { Plan }

// A plan to use in place of the present one, and a sentence that says what changed.
pub data Revision { plan: Plan, message: Text }

data Change { before: Plan, revision: Revision }

// One's own plan and a linked one each have their own changes to take back, oldest first.
data Histories { own: List<Change> = [], linked: List<Change> = [] }

fn Histories.of(self, is_from_link: Bool) -> edit List<Change> {
  if is_from_link { @linked } else { @own }
}

var histories = Histories {}

// An entry that's refused isn't an edit, but 500 puts 5 and 50 in the plan before it's refused. So
// while the plan may be partway through an entry, in this tab or another, Undo is only hidden.
var is_typing = false
var from_other_tab: Plan? = none

pub fn begin_entry() { @is_typing = true }

pub fn end_entry() { @is_typing = false }

pub fn note_other_tab(saved: Plan) { @from_other_tab = saved }

pub fn record(before: Plan, revision: Revision, is_from_link: Bool) {
  @histories.of(is_from_link).push(Change { before, revision })
}

// Offers to take back the latest change to the open plan, while the plan is as that change left it.
pub view UndoOffer(edit plan: Plan, is_from_link: Bool) {
  live latest: Change? = @histories.of(is_from_link).last()
  live undoable: Change? = if @latest?.revision.plan == @plan { @latest } else { none }
  live may_be_mid_entry = @is_typing or @from_other_tab == @plan

  task offer {
    restart on @undoable, is_from_link

    change = @undoable else return
    if await toasts.show_with_button(change.revision.message, "Undo", duration: 0s) {
      @plan = change.before
      _ = @histories.of(is_from_link).pop()
    } else {
      @histories.of(is_from_link).clear()
    }
  }

  task end_at_an_edit {
    restart on @undoable, @may_be_mid_entry, is_from_link

    if @undoable is none and not @may_be_mid_entry { @histories.of(is_from_link).clear() }
  }

  // One's own plan keeps its history meanwhile.
  task end_on_leaving_a_link {
    run while not is_from_link

    @histories.linked.clear()
  }
}
