import browser { window }
import icons { Icon }
import widgets/toasts

// Copies a message to paste into the family's chat. This site's address is added at its end.
pub view CopyButton(message: Str, children: view(), ...button) {
  <button
    ...
    on.click={
      text = "{message} {window.origin}"
      if await Clipboard.write(text) {
        toasts.show("Copied. Paste it into a text or your family's chat.", kind: :success)
      } else {
        toasts.show("Your browser wouldn't copy this: {text}", duration: 0s)
      }
    }
  >
    <Icon name={icons.message_square}/>
    children()
  </button>
}
