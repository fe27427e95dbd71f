// The short notices at the top of the page.
import widgets/toasts

const most_shown = 3

// The oldest is first. Some may have gone since the last one was shown.
var recent: List<Text> = []

// A repeated notice replaces its earlier copy, since a screen reader speaks only of a new one.
pub action show(text: Text, duration: Duration) {
  restart if running for text

  @recent.retain(other => other != text and show.running_for(other))
  if @recent.size == most_shown { show.stop_for(@recent.remove(0)) }
  @recent.push(text)

  // Only a toast with a button goes when its caller is stopped. style.css hides the button.
  _ = await toasts.show_with_button(text, "", duration: duration)
}
