// The message about a field that was left with an entry that it refuses.
import icons { Icon }

pub data Refusal { field: Text, limits: Text, kept: Text }

// The last field that was left with an entry that's refused. There's one, so they can't pile up.
var refusal: Refusal? = none

pub fn report(refusal: Refusal) { @refusal = refusal }

// Takes the message down if it's about this field.
pub fn withdraw(field: Str) {
  if @refusal?.field == field { @refusal = none }
}

// It floats, since a message that moved the form would make the click that left the field miss.
pub view RefusalNotice() {
  if @refusal is some(refusal) {
    kept: Text = if refusal.kept.is_empty() { "it empty" } else { refusal.kept }
    <div class="refusal">
      <p role="alert">"{refusal.field}: Enter {refusal.limits}. Kept {kept}."</p>
      <button class="ghost icon" aria-label="Dismiss" on.click={@refusal = none}>
        <Icon name={icons.x}/>
      </button>
    </div>
  }
}
