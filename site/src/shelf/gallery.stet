// Keep and My maps, which are the controls of the shelf.
import browser
import codec
import storage
import widgets/dialog
import widgets/toasts

import ../files/opening
import ../files/saving { Snapshot, as_file }
import ../poster/sheet
import ./shelf { Item, Outcome, Parcel, capacity }

const picture_scale = 0.4

type Listing = loading | listed(List<Item>) | refused

var listing = Listing.loading

pub fn keep() { put_on_shelf(saving.snapshot()) }

// A blob would wait until the page was idle, which may be seconds while it plays.
fn small_picture_of(poster: HTMLCanvasElement) -> List<u8>? {
  canvas = document.create_element("canvas")
  pen = sheet.pen_for(canvas, picture_scale)
  pen.image_smoothing_quality = :high
  pen.draw_image(poster, 0, 0, sheet.width, sheet.height)
  address = canvas.to_data_url("image/jpeg") catch _ { return none }
  codec.from_base64(try (try address.as_text()).cut(',').1)
}

action put_on_shelf(map: Snapshot) {
  queue if running

  picture = await saving.picture_of(map.version, 1.0, canvas => small_picture_of(canvas)) catch _ {
    return toasts.show(
      "This map couldn't be kept. The browser lost its picture, so try again.",
      kind: :error,
    )
  }

  await shelf.keep(
    Parcel { map: map.file, picture },
    outcome => toasts.show(report(outcome), kind: tone(outcome)),
  )
  list()
}

table report(outcome: Outcome) -> Text {
  :kept          => "Kept in My maps."
  :already_there => "This very map is already in My maps."
  :full          => "The shelf is full, with {capacity} maps. Remove one in My maps to keep this one."
  :no_storage    => "This map couldn't be kept. The browser's storage is full or switched off. Save map still works."
}

table tone(outcome: Outcome) -> toasts.Kind {
  :kept          => :success
  :already_there => :info
  else           => :error
}

action list() {
  restart if running

  @listing = if await shelf.items() is some(items) { :listed(items) } else { :refused }
}

action remove(item: Item) {
  overlap if running

  question = "Remove {title_of(item)} from the shelf?"
  if not await dialog.confirm(
    question,
    detail: "This can't be undone.",
    accept: "Remove",
    is_destructive: true,
  ) {
    return
  }

  if not await shelf.remove(item.place) {
    toasts.show("The browser wouldn't remove that map.", kind: :error)
  }

  list()
}

fn title_of(item: Item) -> Text {
  if item.kept is some(kept) { "{kept.river}, {kept.year}" } else { "the unreadable map" }
}

pub view Gallery(on.close) {
  live other_tabs = storage.watch(shelf.prefix, on.outside_change: list())

  task list_afresh {
    @listing = :loading
    list()
  }

  <dialog.Dialog class="gallery" aria-label="My maps" tabindex="-1" on.close={on.close()}>
    <header>
      <h2>"My maps"</h2>
      if @listing is :listed(items) { <span class="muted">"{items.size} of {capacity}"</span> }
      <button class="end" on.click={on.close()}>"Close"</button>
    </header>
    match @listing {
      :loading => <p>"Looking on the shelf…"</p>
      :refused => <p>"The shelf can't be read. The browser's storage may be switched off."</p>
      :listed([]) => <p>"The shelf is empty. Keep puts a copy of your map here."</p>
      :listed(items) => <ul>
        for item in items { <Card item={item} on.open={on.close()}/> }
      </ul>
    }
  </dialog.Dialog>
}

view Card(item: Item, on.open) {
  <li>
    <div class="picture">
      if item.kept?.picture is some(picture) { <img file={picture} alt=""/> }
    </div>
    if item.kept is some(kept) {
      <p><b>{kept.river}</b>" "<span>{kept.year}</span></p>
      <button
        aria-label="Open {title_of(item)}"
        on.click={
          opening.open(as_file("kept.map", kept.map))
          on.open()
        }
      >
        "Open"
      </button>
    } else {
      <p>"This map can't be read."</p>
    }
    <button class="ghost" aria-label="Remove {title_of(item)}" on.click={remove(item)}>
      "Remove"
    </button>
  </li>
}
