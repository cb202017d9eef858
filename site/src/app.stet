// The page's frame, and the plan that it keeps, saves and shares.
import browser
import icons { Icon }
import json
import router
import site
import storage
import widgets/toasts
import widgets/tooltips
import ./examples
import ./plan { Plan }
import ./views/masthead { Masthead }
import ./views/undo { Revision, UndoOffer }
import ./views/workspace { Workspace }

// The page keeps a copy of itself, since camp has no network.
const config = site.Config { base: "./", offline: site.Offline { files: ["dusk.svg", "icon.svg"] } }

live saved = storage.slot("plan", examples.okavango, on.outside_change: follow_other_tab())
var plan = @saved.value

// If another tab damages the saved plan, the slot keeps the one that it had already read.
live is_plan_lost = @saved.is_unreadable and @saved.found is none

// An edit saves over a plan that couldn't be read, but the notice of it stays until it's dismissed.
var reports_unreadable = @is_plan_lost

// A plan that came in a link isn't saved over the person's own until they say so.
var is_from_link = false

// A linked plan's edits are kept in the address, so a reload or Back finds them again.
task save {
  restart on @plan, @is_from_link

  if @is_from_link {
    if plan_in_address() != @plan { router.step("#plan={json.encode(@plan)}", name: "edit") }
  } else if @plan != @saved.value {
    @saved.set(@plan)
  }
}

fn open_own_plan() {
  (@plan, @is_from_link) = (@saved.value, false)
  @reports_unreadable = @is_plan_lost
}

fn follow_other_tab() {
  if @is_from_link { return }
  open_own_plan()
  undo.note_other_tab(@plan)
}

fn plan_in_address() -> Plan? {
  fragment = router.fragment()
  json.try_decode<Plan>(try fragment.strip_prefix("plan="))
}

task open_link {
  restart on router.url

  if plan_in_address() is some(shared) {
    (@plan, @is_from_link) = (shared, true)
    return
  }

  if @is_from_link { open_own_plan() }
  if router.fragment().starts_with("plan=") {
    toasts.show("The plan in that link couldn't be read.", kind: :error, duration: 0s)
  }
}

fn leave_link() { router.push("./") }

fn keep_linked_plan() {
  linked = @plan
  (@plan, @is_from_link, @reports_unreadable) = (@saved.value, false, false)
  replaced = if @is_plan_lost { "your plan, which couldn't be read" } else { "your plan" }
  revise(Revision { plan: linked, message: "Saved in place of {replaced}." })
  leave_link()
}

action copy_link() {
  skip if running

  link = "{window.origin}{window.location.pathname}#plan={json.encode(@plan).percent_encode()}"
  if await Clipboard.write(link) {
    toasts.show("Copied a link to this plan.", kind: :success)
  } else {
    toasts.show("This browser wouldn't copy the link.", kind: :error)
  }
}

// Makes a change that the person didn't type, and offers to undo it.
fn revise(revision: Revision) {
  if revision.plan == @plan { return }
  undo.record(@plan, revision, @is_from_link)
  @plan = revision.plan
}

fn start_over() {
  revise(Revision { plan: examples.okavango, message: "Back to the example." })
}

view Page() {
  <Masthead>
    <button class="small" on.click={copy_link()}><Icon name={icons.link}/>"Copy link"</button>
    <button class="small" on.click={Window.print()}><Icon name={icons.printer}/>"Print"</button>
    <button class="small" on.click={start_over()}>
      <Icon name={icons.rotate_ccw}/>"Start over"
    </button>
  </Masthead>
  if @is_from_link { <LinkNotice/> } else if @reports_unreadable { <UnreadableNotice/> }
  <Workspace plan={edit @plan} on.revise={revise(value)}/>
  <UndoOffer plan={edit @plan} is_from_link={@is_from_link}/>
  <toasts.ToastList/>
  <tooltips.Tooltips/>
}

view LinkNotice() {
  <aside class="plan-notice row">
    <p>
      "This plan came in a link, and is kept only in this page's address. Your own is untouched."
    </p>
    <button class="small" on.click={keep_linked_plan()}>"Save it in place of mine"</button>
    <button class="small" on.click={leave_link()}>"Back to mine"</button>
  </aside>
}

view UnreadableNotice() {
  <aside class="plan-notice row">
    <p role="alert">"Your saved plan couldn't be read, so this is the example."</p>
    <button class="small" on.click={@reports_unreadable = false}>"Dismiss"</button>
  </aside>
}
