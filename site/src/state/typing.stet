// A field only reports what's been typed in it at Enter, or when it loses the focus.
import browser

// A mouse takes the focus away as it's pressed. A finger doesn't until it's lifted, or ever if it
// drags, and by then the field may have gone.
pub fn finish_entry() {
  if document.active_element?.as<HTMLInputElement>() is some(field) { field.blur() }
}
