import widgets/toasts

pub action copy_for_chat(text: Text) {
  queue if running

  if await Clipboard.write(text) {
    toasts.show("Copied. Paste it into your chat.", kind: :success)
  } else {
    toasts.show("This browser wouldn't let the page copy it.", kind: :warning)
  }
}
