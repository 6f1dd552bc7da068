import widgets/toasts

// Pads and keys are pressed again and again, so each message replaces the last. Only a toast that
// has a button goes when its caller is stopped.
pub action say(message: Text) {
  restart if running

  _ = await toasts.show_with_button(message, "OK", duration: 5s)
}
