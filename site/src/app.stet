import widgets/dialog
import widgets/toasts
import widgets/tooltips
import ./commands
import ./desk
import ./typing
import ./views/counts { Counts }
import ./views/help { Help }
import ./views/loom { Loom }
import ./views/masthead { Masthead }
import ./views/summary { Summary }
import ./views/ticket { Ticket }
import ./views/wool { WoolPanel }

// The harm would be to lose what the desk has entered without asking.
claim before desk.replace_order(_) {
  desk.has_entries returned false or dialog.confirm returned true
}

view Page() {
  <main on.mount={typing.watch()} on.keydown={commands.press(event)}>
    <Masthead/>
    if desk.is_unreadable {
      <p class="alert warning" role="alert">
        "The saved order couldn't be read, so this is the sample."
      </p>
    }
    <Summary/>
    <div class="workbench">
      <Loom/>
      <WoolPanel/>
    </div>
    <div class="papers">
      <Counts/>
      <Ticket/>
    </div>
    if commands.shows_help { <Help on.close={commands.close_help()}/> }
    <dialog.ConfirmDialog/>
    <toasts.ToastList/>
    <tooltips.Tooltips/>
  </main>
}
