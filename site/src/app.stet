// The page's frame, and the plan that it keeps, saves and shares.
import browser
import icons { Icon }
import json
import router
import site
import storage
import widgets/toasts
import widgets/tooltips
import ./examples
import ./plan { Plan }
import ./views/masthead { Masthead }
import ./views/plan_form
import ./views/workspace { Workspace }

data Replacement { before: Plan, after: Plan, is_from_link: Bool, message: Text }

// The page keeps a copy of itself, since camp has no network.
const config = site.Config { base: "./", offline: site.Offline { files: ["dusk.svg", "icon.svg"] } }

live saved = storage.slot("plan", examples.okavango, on.outside_change: follow_other_tab())
var plan = @saved.value

// If another tab damages the saved plan, the slot keeps the one that it had already read.
live is_plan_lost = @saved.is_unreadable and @saved.found is none

// An edit saves over a plan that couldn't be read, but the notice of it stays until it's dismissed.
var reports_unreadable = @is_plan_lost

// The changes that Undo can take back, oldest first. A linked plan's come after those to one's own.
var replacements: List<Replacement> = []

// A plan that came in a link isn't saved over the person's own until they say so.
var is_from_link = false

// What another tab last saved, which may be partway through an entry.
var from_other_tab: Plan? = none

// Undo is only for the plan that's open, and not once that's edited, since it would erase the edit.
live last_change = @replacements.last_where(change => change.is_from_link == @is_from_link)
live undoable: Replacement? = if @last_change?.after == @plan { @last_change } else { none }

// A linked plan's edits are kept in the address, so a reload or Back finds them again.
task save {
  restart on @plan, @is_from_link

  if @is_from_link {
    if plan_in_address() != @plan { router.step("#plan={json.encode(@plan)}", name: "edit") }
  } else if @plan != @saved.value {
    @saved.set(@plan)
  }
}

fn open_own_plan() {
  (@plan, @is_from_link) = (@saved.value, false)
  @reports_unreadable = @is_plan_lost
}

fn follow_other_tab() {
  if @is_from_link { return }
  open_own_plan()
  @from_other_tab = @plan
}

fn plan_in_address() -> Plan? {
  fragment = router.fragment()
  json.try_decode<Plan>(try fragment.strip_prefix("plan="))
}

task open_link {
  restart on router.url

  if plan_in_address() is some(shared) {
    (@plan, @is_from_link) = (shared, true)
    return
  }

  if @is_from_link { open_own_plan() }
  if router.fragment().starts_with("plan=") {
    toasts.show("The plan in that link couldn't be read.", kind: :error, duration: 0s)
  }
}

fn leave_link() { router.push("./") }

fn keep_linked_plan() {
  linked = @plan
  (@plan, @is_from_link, @reports_unreadable) = (@saved.value, false, false)
  replaced = if @is_plan_lost { "your plan, which couldn't be read" } else { "your plan" }
  replace_plan(linked, "Saved in place of {replaced}.")
  leave_link()
}

action copy_link() {
  skip if running

  link = "{window.origin}{window.location.pathname}#plan={json.encode(@plan).percent_encode()}"
  if await Clipboard.write(link) {
    toasts.show("Copied a link to this plan.", kind: :success)
  } else {
    toasts.show("This browser wouldn't copy the link.", kind: :error)
  }
}

// Makes a change that the person didn't type, and offers to undo it.
fn replace_plan(after: Plan, message: Str) {
  if after == @plan { return }
  @replacements.push(Replacement { before: @plan, after, is_from_link: @is_from_link, message })
  @plan = after
}

task offer_undo {
  restart on @undoable

  change = @undoable else return
  if await toasts.show_with_button(change.message, "Undo", duration: 0s) {
    @plan = change.before
    _ = @replacements.pop()
  } else {
    forget_changes_to_open_plan()
  }
}

// An edit ends Undo for good, but not while it's being typed: 500 passes through 5 and 50 before
// it's refused, and the plan then goes back. Leaving a linked plan ends only that plan's.
task withdraw_undo {
  restart on @plan, @is_from_link, plan_form.is_typing

  if not @is_from_link { @replacements.retain(change => not change.is_from_link) }
  may_go_back = plan_form.is_typing or @from_other_tab == @plan
  if @undoable is none and not may_go_back { forget_changes_to_open_plan() }
}

fn forget_changes_to_open_plan() {
  is_linked = @is_from_link
  @replacements.retain(change => change.is_from_link != is_linked)
}

view Page() {
  <Masthead>
    <button class="small" on.click={copy_link()}><Icon name={icons.link}/>"Copy link"</button>
    <button class="small" on.click={Window.print()}><Icon name={icons.printer}/>"Print"</button>
    <button class="small" on.click={replace_plan(examples.okavango, "Back to the example.")}>
      <Icon name={icons.rotate_ccw}/>"Start over"
    </button>
  </Masthead>
  if @is_from_link { <LinkNotice/> } else if @reports_unreadable { <UnreadableNotice/> }
  <Workspace plan={edit @plan} on.revise={replace_plan(value.plan, value.message)}/>
  <toasts.ToastList/>
  <tooltips.Tooltips/>
}

view LinkNotice() {
  <aside class="plan-notice row">
    <p>
      "This plan came in a link, and is kept only in this page's address. Your own is untouched."
    </p>
    <button class="small" on.click={keep_linked_plan()}>"Save it in place of mine"</button>
    <button class="small" on.click={leave_link()}>"Back to mine"</button>
  </aside>
}

view UnreadableNotice() {
  <aside class="plan-notice row">
    <p role="alert">"Your saved plan couldn't be read, so this is the example."</p>
    <button class="small" on.click={@reports_unreadable = false}>"Dismiss"</button>
  </aside>
}
