import icons { Icon }
import uploads
import widgets/dialog
import widgets/shortcuts
import widgets/toasts
import widgets/tooltips

import ./files/opening
import ./files/saving
import ./memory/notices
import ./memory/slot
import ./shelf/gallery { Gallery }
import ./shelf/shelf
import ./state/commands
import ./views/dressing { Dressing }
import ./views/findings
import ./views/help { Help }
import ./views/map
import ./views/timeline { Timeline }
import ./views/toolbox { Toolbox }

// These two have only tasks, which start with the page.
import ./memory/leaving
import ./memory/storing

// A map leaves the shelf only by its Remove button, and nothing else writes to storage.
claim never uses shelf.remove except [gallery.remove]
claim never uses Storage.set_file except [shelf.keep, shelf.remove, slot.write]

view Page() {
  var keys = shortcuts.Listener()
  var shows_help = false
  var shows_gallery = false

  <uploads.DropZone
    class="light"
    on.files={opening.open_first(value)}
    on.keydown={
      action = @keys.press(event, commands.all) else return
      if action.repeats() or not event.repeat { commands.run(action) }
    }
  >
    // What's pasted is for the names' fields, even if a picture of it comes too.
    <main on.paste={event.stop_propagation()}>
      <header>
        <h1>"Let the Line Meander"</h1>
        <p>"Draw a border. It becomes a river, and a river won't stay put."</p>
        <notices.Holdup/>
      </header>
      <div class="desk" class.waiting={notices.is_standing_in}><map.Map/></div>
      <div class="controls">
        <Toolbox/>
        <Timeline/>
        <findings.Stranded/>
        <Dressing/>
        <findings.Lakes/>
      </div>
      <footer>
        <notices.Warning/>
        <button on.click={gallery.keep()}><Icon name={icons.bookmark}/>"Keep"</button>
        <button on.click={@shows_gallery = true}><Icon name={icons.library}/>"My maps"</button>
        <button on.click={saving.save_map()}><Icon name={icons.save}/>"Save map"</button>
        <uploads.FileButton multiple={false} on.files={opening.open_first(value)}>
          <Icon name={icons.folder_open}/>"Open map"
        </uploads.FileButton>
        <button aria-busy={saving.save_poster.running} on.click={saving.save_poster()}>
          <Icon name={icons.download}/>"Save poster"
        </button>
        <button class="ghost" on.click={@shows_help = true}>"How it works"</button>
      </footer>
      if @shows_help { <Help on.close={@shows_help = false}/> }
      if @shows_gallery { <Gallery on.close={@shows_gallery = false}/> }
      <dialog.ConfirmDialog/>
      <toasts.ToastList/>
      <tooltips.Tooltips/>
    </main>
  </uploads.DropZone>
}
